test "a note needs a pitch and a length from 1 ms to a day" {
  word = each(
    "C4",
    "C4:",
    ":1",
    "X4:1",
    "C4:0",
    "C4:-1",
    "C4:1/0",
    "C4:1/1001",
    "C4:86401",
    "C4:1,5",
    "C4:.",
    "C4:1.2.3",
    "C4:9223372036854775807",
    "C4:0.00000000000000000000001",
  )
  expect read_word(word, 60, 7) fails Mistake { line: 7, .. }
}

test "the shortest and longest notes" {
  expect parse_length("1/1000", 60) == 1 and parse_length("86400", 60) == max_ms
}

test "no fraction or tempo overflows" (top: Int, bottom: Int, tempo: Int) {
  if tempo >= 1 { _ = parse_length("{top}/{bottom}", tempo) }
}

// Returns every word of one to `most` of these characters.
fn all_words(characters: Str, most: Int) -> List<Text> {
  if most == 0 { return [] }
  starts = all_words(characters, most - 1) + [""]
  starts.flat_map(start => characters.char_list().map(last => "{start}{last}"))
}

test "only a whole number, a decimal or a fraction is a number of beats, and all of it counts" {
  // At this tempo a beat is a second.
  var ms_of = Map<Text, Int>()
  numerals = all_words("02", 5).map(digits => (digits, digits.to_int() else panic("it's digits")))
  for (last_digits, last) in numerals {
    decimals = 1000 * last / 10.pow(last_digits.size)
    ms_of[last_digits] = 1000 * last
    ms_of[".{last_digits}"] = decimals
    for (first_digits, first) in numerals {
      ms_of["{first_digits}.{last_digits}"] = 1000 * first + decimals
      if last > 0 { ms_of["{first_digits}/{last_digits}"] = 1000 * first / last }
    }
  }

  for beats in all_words("02./,+", 5) {
    if ms_of.get(beats) is some(ms) and ms > 0 {
      expect read_word("C4:{beats}", 60, 7).1 == ms
    } else {
      expect read_word("C4:{beats}", 60, 7) fails Mistake { line: 7, .. }
    }
  }
}
