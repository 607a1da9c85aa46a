// Which fault is reported when a type has several. The scripts in test/ check that each one stops a
// real build.

fn expect_refusal(words: Str, check: fn() fails Refused) {
  check() catch refused {
    expect refused.message.contains(words)
    return
  }

  panic("it should be refused")
}

test "of two skipped fields, the first is named" {
  expect_refusal("Coat skips flow,", () => check_skips("Coat", ["flow", "color"]))
}

fn check_paint(full_name: Str, is_safe_string: Bool, has_own_equals: Bool) fails Refused {
  check_opaque(OpaqueFacts { name: "Paint", full_name, is_safe_string, has_own_equals })
}

test "a type isn't told to lend its fields if that wouldn't cure it" {
  equals = each(false, true)

  expect_refusal("A stored function", () => check_paint("stored(./a.B<int>)", false, equals))
  expect_refusal("another package's", () => check_paint("vendor/a/a.Paint<int>", false, equals))
  expect_refusal("is a safe string", () => check_paint("./a.Paint", true, equals))
}

test "a type's own `equals` is reported before its unlent fields" {
  expect_refusal("has its own `equals`", () => check_paint("./a.Paint", false, true))
  expect_refusal("doesn't lend its contents", () => check_paint("./a.Paint", false, false))
}
