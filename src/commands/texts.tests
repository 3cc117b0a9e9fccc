// Helpers for the tests of the whole command, which write out the committee's two files.

pub const choirs_header = "choir,promised,section,singers,lowest,easy_low,easy_high,highest\n"

pub const one_soprano_choir = "{choirs_header}Kaja,1,Soprano,20,C4,D4,F5,A5\n"

fn line_if_given(field: Str, value: Str?) -> Text {
  if value is some(given) { "{field}: {given}\n" } else { "" }
}

pub fn part_text(name: Str, notes: Str, sung_by: Str? = none, needs: Int? = none) -> Text {
  needs_line = if needs is some(voices) { "needs: {voices}\n" } else { "" }
  "part: {name}\n{line_if_given("sung by", sung_by)}{needs_line}notes: {notes}\n"
}

// A beat lasts a second. If no parts are given, the sopranos hold a G4 for all of the song.
pub fn song_text(
  title: Str,
  seconds: Int,
  required: Str? = none,
  key: Str = "C",
  allowed: Str? = none,
  parts: [Text] = [],
) -> Text {
  "song: {title}\n{line_if_given("required", required)}"
    + "length: {seconds / 60}:{(seconds % 60).zero_pad(2)}\ntempo: 60\n"
    + "key: {key}\n{line_if_given("allowed", allowed)}"
    + (if parts.is_empty() { sopranos("G4:{seconds}") } else { parts.join("") })
}

pub fn sopranos(notes: Str, needs: Int? = none) -> Text {
  part_text("Soprano", notes, needs: needs)
}

pub fn altos(notes: Str) -> Text { part_text("Alto", notes) }

pub fn basses(notes: Str) -> Text { part_text("Bass", notes) }

// Just one of these sections has an odd size.
pub fn many_altos() -> Text {
  sizes = List.filled_by(100, at => 4 + 2 * (at % 19)) + [1]
  rows = List.filled_by(sizes.size, at => "Koor {at},0,Alto,{sizes[at]},F3,A3,C5,E5\n")
  choirs_header + rows.join("")
}

// Each part needs an odd number of `many_altos`, with none to spare, so the search gives up.
pub fn tight_song(title: Str, allowed: Str, required: Str? = none) -> Text {
  var parts = List<Text>()
  for at, needs in [401, 401, 401, 401, 527] {
    parts.push(part_text("Alto {at + 1}", "A4:120", sung_by: "Alto", needs: needs))
  }

  song_text(title, 120, required, allowed: allowed, parts: parts)
}
