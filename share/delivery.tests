import ./score { Section, plain }

// The flute plays for four seconds, the cello for the next four, and then the flute again.
fn reached(at: Size, until: Size? = none, named: List<Text> = []) -> List<Text> {
  music = performance.as_written([
    Section { ..plain("A", 2), parts: ["flute"] },
    Section { ..plain("B", 2), parts: ["cello"], back_to: "A", back_through: "A" },
  ])

  remark = Remark {
    at: Elapsed(at),
    until: until.map(time => Elapsed(time)),
    words: "Softer",
    named,
  }

  parts: List<Text> = ["flute", "cello", "piano"]
  parts.filter(part => reaches(music, remark, part))
}

test "a moment reaches whoever is playing, from their first beat to their last" {
  expect reached(each(0, 39, 80, 119)) == ["flute"]
  expect reached(each(40, 79)) == ["cello"]
}

test "a passage reaches whoever plays in any of it, but not whoever comes in as it ends" {
  expect reached(0, until: 40) == ["flute"]
  expect reached(0, until: each(41, 120, 9_000)) == ["flute", "cello"]
}

test "naming adds a player who rests, and takes nobody away" {
  expect reached(0, named: ["piano"]) == ["flute", "piano"]
}

test "a time outside the music reaches only those who are named" {
  expect reached(120).is_empty()
  expect reached(120, named: ["piano"]) == ["piano"]
}
