// How texts and characters are escaped on a sheet.

import changeover { Recipe }
import json
import unicode
import ./helpers { printed, text_of }

data Job { color: Text, note: Text, zones: Map<Text, Int> }
data Labels { names: List<Text> }

Job is Recipe { color as :wetted }
Labels is Recipe {}

test "a text or a character is quoted as in JSON" {
  literal: Literal = "red"

  expect text_of("red \n") == `"red \n"`
  expect text_of(Text("a \"b\" \\ é\t\u{1}")) == `"a \"b\" \\ é\t\u0001"`
  expect text_of((literal, Char('"'), Char('\n'))) == `("red", "\"", "\n")`
  expect text_of("\u{b}\u{85}\u{2028}\u{2029}") == `"\u000b\u0085\u2028\u2029"`
}

test "a hard space and a zero-width space show, in a key too" {
  current = Job { color: "RAL 9010", note: "red", zones: Map.of_pairs([("hood", 1)]) }
  next = Job {
    color: "RAL\u{a0}9010",
    note: "red\u{200b}",
    zones: Map.of_pairs([("hood\u{a0}", 1)]),
  }

  expect printed(current, next) == `
    full flush
    refill: color
      color: "RAL 9010" -> "RAL\u00a09010"
    adjust: note
      note: "red" -> "red\u200b"
    adjust: zones
      zones["hood"]: 1 -> (absent)
      zones["hood\u00a0"]: (absent) -> 1
    `
}

test "a loose accent and a tag show, and other letters stay as they are" {
  current = Labels { names: ["caf\u{e9}", "weiß", "白"] }
  next = Labels { names: ["cafe\u{301}", "weiß\u{e0001}", "赤"] }

  expect printed(current, next) == `
    adjust: names
      names[0]: "café" -> "cafe\u0301"
      names[1]: "weiß" -> "weiß\udb40\udc01"
      names[2]: "白" -> "赤"
    `
}

// A plain model, which is written from the rules and goes by each character's category.
fn model(text: Str) -> Text {
  is_composed = unicode.nfc(text) == text
  `"` + text.char_list().map(char => model_of_char(char, is_composed)).join("") + `"`
}

fn model_of_char(char: Char, is_composed: Bool) -> Text {
  code = Int(char)
  is_visible = (char == ' ' or "LMNPS".has(unicode.category(char).label[0]))
    and not unicode.is_default_ignorable(char)

  match char {
    '"' => `\"`
    '\\' => `\\`
    '\u{8}' => `\b`
    '\t' => `\t`
    '\n' => `\n`
    '\u{c}' => `\f`
    '\r' => `\r`
    _ if is_visible and (is_composed or code < 128) => "{char}"
    _ if code < 0x10000 => `\u` + code.hex(4)
    else => `\u` + (0xd7c0 + code / 1024).hex(4) + `\u` + (0xdc00 + code % 1024).hex(4)
  }
}

fn expect_escaped(text: Str) {
  shown = text_of(Text(text))
  expect shown == model(text)
  expect json.try_decode<Text>(shown) == Text(text)
  expect shown.char_list()
    .all(char => char >= ' ' and char is not '\u{85}' | '\u{2028}' | '\u{2029}')

  // The harm to rule out: two texts that only differ in how their accents are stored look alike.
  expect shown.is_ascii() or unicode.nfc(text) == text
}

test "every character is escaped by the rules, stays on one line, and reads back" {
  set_time_limit(120s)
  for code in 0..=0x10ffff {
    char = Char.of(u32(code)) else continue
    expect_escaped("{char}")
    expect text_of(char) == model("{char}")
  }
}

// Accents and what they join, a letter that's never composed, and characters that can't be seen.
const awkward: List<Char> = [
  'e', 'n', ' ', '"', '\\', '\n', '\u{7f}', '\u{a0}', '\u{ad}', '\u{e9}', '\u{301}', '\u{303}',
  '\u{323}', '\u{34f}', '\u{1100}', '\u{1161}', '\u{200d}', '\u{202e}', '\u{212b}', '\u{3164}',
  '\u{767d}', '\u{e000}', '\u{fe0f}', '\u{1f3a8}', '\u{e0001}',
]

test "so is every text of three awkward characters" {
  for a in awkward {
    for b in awkward {
      for c in awkward { expect_escaped("{a}{b}{c}") }
    }
  }
}

test "so is any text" (text: Text) { expect_escaped(text) }

type Code = distinct Text
type Tag = tag(Text, Char)
data Can { label: Text }

test "a text is escaped wherever it's held" {
  literal: Literal = "\u{a0}"
  text: Text = literal
  shown = `"\u00a0"`

  expect text_of((literal, text[..], Code(text), Box.of(text)))
    == "({shown}, {shown}, {shown}, {shown})"
  expect text_of([Tag.tag(text, '\u{a0}')]) == "[tag({shown}, {shown})]"
  expect text_of(Set.of([text])) == "\{{shown}}"
  expect text_of(Map.of_pairs([(text, Can { label: text })]))
    == "\{{shown}: Can \{ label: {shown} }}"
}

test "a loose accent escapes the rest of its own text, and no other" {
  expect text_of(("白 e\u{301}", "白")) == `("\u767d e\u0301", "白")`
}

test "letters that only resemble each other stay as they are" {
  expect text_of(("A", "\u{410}")) == "(\"A\", \"\u{410}\")"
}
