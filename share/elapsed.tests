expect written(Elapsed(0)) == "0:00"
expect written(Elapsed(75)) == "0:07.5"
expect written(Elapsed(1_020)) == "1:42"
expect written(Elapsed(45_000)) == "75:00"

expect parse("1:42") == some(Elapsed(1_020))
expect parse("01:05.3") == some(Elapsed(653))

test "anything else isn't guessed at" {
  text =
    each("", "42", "1:5", "1:60", "-1:00", "1:-5", "1.42", "1:42.", "1:42.55", "1:02:03", ":30")
  expect parse(text) is none
}

expect parse("9223372036854775807:00") is none
