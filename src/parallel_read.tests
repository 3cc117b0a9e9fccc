import system { FakeDisk }

with Fs, Disk, FileInfo, FileControl = FakeDisk.new()

const choirs_text =
  "choir,promised,section,singers,lowest,easy_low,easy_high,highest\nA,1,Alto,5,53,57,72,76"

fn song_text(heading: Str) -> Text {
  "{heading}\nlength: 1:00\ntempo: 60\nkey: C\n# song: no\npart: Alto\nnotes: C4:1 D4:2\n"
}

const headings: List<Text> = [
  "\u{feff}# Songs\nsong: Öö\nrequired: last",
  "\n\n  Song: B\nrequired: yes",
  "song : C\nrequired: first",
  "{" ".repeat(40)}song: D",
  "song: E\nrequired: yes",
]

fn read_with(songs_text: Str, chunk_size: Size) -> Festival? {
  require chunk_size > 0

  io.save("c", choirs_text)
  io.save("s", songs_text)
  read_festival("c", "s", chunk_size)
}

test "chunks of any size give the songs that the whole file does" {
  text = headings.map(heading => song_text(heading)).join("")
  whole = Festival { roster: choirs.parse(choirs_text), songs: song_file.parse(text) }
  for chunk_size in 1..200 { expect read_with(text, chunk_size) == whole }
}

test "a mistake in any chunk, or between two, is left to be found in the whole file" {
  text = headings.map(heading => song_text(heading)).join("")
  damaged = each(
    text + song_text("song: öö"),
    song_text("song: Mu isamaa")
      + text.replace("\u{feff}", "")
      + song_text("song: Mu \u{a0}isamaa"),
    text + song_text("song: F\nrequired: first"),
    text + song_text("song: F\nrequired: last"),
    text + "notes: X",
    text + "# Avalaul\r{song_text("song: F").replace("\n", "\r")}",
    "key: C\n{text[3..]}",
    "# no songs\n".repeat(40),
  )
  expect read_with(damaged, each(3, 100)) is none
}
