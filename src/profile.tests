import sim

test "beats become milliseconds, and a rest takes time but isn't a note" {
  var profile = Profile.new()
  text = "C4:2 62:1.5 | r:1  E4:1/3"
  expect profile.add_line(text, text + "\n".repeat(each(0, 100)), 120, 1) == 2416
  expect profile.take_notes().map(note => (note.pitch, note.ms))
    == [(60, 1000), (62, 750), (64, 166)]
  expect profile.take_notes() == []
}

test "no two names share a slot" {
  // That's a rest, the numbers, and three names for each letter and octave, less seven above G9.
  expect names.count(name => name.spelling != 0) == 1 + 128 + 3 * 7 * 10 - 7
}

fn any_word() -> Text {
  if Sim.below(60) == 0 {
    return sim.one_of([
      "C4",
      ":1",
      "C4:",
      "||",
      "|C4:1",
      "C4:1|",
      "Õ4:1",
      "C4:1\u{0}",
      "C4::1",
      "C4:1\u{b}",
    ])
  }

  if Sim.below(6) == 0 { return "|" }
  name = sim.one_of(["C4", "F#3", "Bb2", "r", "60", "0", "127", "C-1", "C#-1", "060"])
  zeros = "0".repeat(sim.one_of([0, 0, 0, 0, 0, 0, 5, 6, 7, 13, 14, 70]))
  "{name}:{zeros}{sim.one_of(["1", "2", "0.5", "1/3", "12"])}"
}

fn plain_outcome(text: Str, tempo: Int) -> Text {
  var ms = [0; pitch_count], total = 0
  for word in text.words() {
    if word == "|" { continue }
    (sung, length) = notes.read_word(word, tempo, 1) catch e { return e.message }
    if sung is some(number) { ms[number] += length }
    total += length
  }

  "{total} {List.filled_by(pitch_count, number => (number, ms[number])).filter(note => note.1 > 0)}"
}

test "lines are read as they would be a word at a time" (size: u8) {
  var profile = Profile.new()
  for tempo in [60, 60, 97] {
    var text = ""
    for _ in 0..size % 40 {
      text.add("{sim.one_of([" ", " ", " ", "  ", "\t", "\r", "\u{c}"])}{any_word()}")
    }

    onward = text + "\n1 C4:1".repeat(sim.one_of([20, 20, 5]))
    total = profile.add_line(text, onward, tempo, 1) catch e {
      expect e.message == plain_outcome(text, tempo)
      return
    }

    expect "{total} {profile.take_notes().map(note => (note.pitch, note.ms))}"
      == plain_outcome(text, tempo)
  }
}
