test "every line break in what a closed value prints is escaped, and nothing else is" {
  expect on_one_line("\n\u{b}\u{c}\r\u{85}\u{2028}\u{2029}") == `\n\u000b\f\r\u0085\u2028\u2029`
  expect on_one_line("\t\"\\\u{a0}") == "\t\"\\\u{a0}"
}
