// How texts and characters are escaped on a sheet.

import changeover { Recipe }

data Job { color: Text, note: Text, zones: Map<Text, Int> }
data Labels { names: List<Text> }

Job is Recipe { color as :wetted }
Labels is Recipe {}

test "a hard space and a zero-width space show, in a key too" {
  current = Job { color: "RAL 9010", note: "red", zones: Map.of_pairs([("hood", 1)]) }
  next = Job {
    color: "RAL\u{a0}9010",
    note: "red\u{200b}",
    zones: Map.of_pairs([("hood\u{a0}", 1)]),
  }

  expect "{changeover.sheet(current, next)}" == `
    full flush
    refill: color
      color: "RAL 9010" -> "RAL\u00a09010"
    adjust: note
      note: "red" -> "red\u200b"
    adjust: zones
      zones["hood"]: 1 -> (absent)
      zones["hood\u00a0"]: (absent) -> 1
    `
}

test "a loose accent and a tag show, and other letters stay as they are" {
  current = Labels { names: ["caf\u{e9}", "weiß", "白"] }
  next = Labels { names: ["cafe\u{301}", "weiß\u{e0001}", "赤"] }

  expect "{changeover.sheet(current, next)}" == `
    adjust: names
      names[0]: "café" -> "cafe\u0301"
      names[1]: "weiß" -> "weiß\udb40\udc01"
      names[2]: "白" -> "赤"
    `
}
