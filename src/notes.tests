test "a note needs a pitch and a length from 1 ms to a day" {
  word = each(
    "C4",
    "C4:",
    ":1",
    "X4:1",
    "C4:0",
    "C4:-1",
    "C4:1/0",
    "C4:1/1001",
    "C4:86401",
    "C4:1,5",
    "C4:.",
    "C4:1.2.3",
    "C4:9223372036854775807",
    "C4:0.00000000000000000000001",
  )
  expect read_word(word, 60, 7) fails Mistake { line: 7, .. }
}

test "the shortest and longest notes" {
  expect parse_length("1/1000", 60) == 1 and parse_length("86400", 60) == max_ms
}

test "no fraction or tempo overflows" (top: Int, bottom: Int, tempo: Int) {
  if tempo >= 1 { _ = parse_length("{top}/{bottom}", tempo) }
}
