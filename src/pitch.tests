test "pitches are read by name or by MIDI number" {
  expect parse("C4") == 60 and parse("A4") == 69 and parse("F#3") == 54 and parse("Bb2") == 46
  expect parse("Cb4") == 59 and parse("B#3") == 60
  expect parse("C-1") == 0 and parse("G9") == 127 and parse("0") == 0 and parse("127") == 127
}

test "anything else isn't a pitch" {
  text = each("", "C", "H4", "c4", "C##4", "Cb-1", "G#9", "128", "-1", "Õ4", "C9999999999999999999")
  expect parse(text) is none
}

test "any text can be tried as a pitch or a key" (text: Text) {
  _ = parse(text)
  _ = parse_key(text)
}

fn key(name: Str) -> Key { parse_key(name) else panic("that's a key") }

test "a song moves to another key by the shortest way" {
  expect key("F").shift_to(key("Eb")) == -2 and key("B").shift_to(key("C")) == 1
  expect key("C").shift_to(key("F")) == 5 and key("C").shift_to(key("F#")) == -6
}

test "a key has the first name that's preferred for it, or else its usual one" {
  expect key("C").name_after(6, ["G", "Gbm", "Gb", "F#"]) == "Gb"
  expect key("C").name_after(6, ["G", "Gbm"]) == "F#"
  expect parse_key("Fmaj") is none
}
