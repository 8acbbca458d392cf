test "an id's appearance has every letter and space that shows, and nothing else" {
  expect appearance("Acme  Tools, Inc.") == "Acme  Tools, Inc."
  expect appearance("\u{feff} Cafe\u{200d}\u{301}\u{a0}Ro\u{ad}ma \u{0}") == "Caf\u{e9} Roma"
}
