// The forms in which a sheet shows values. Value's code goes through a value's parts, and puts them
// together with these.

import json
import unicode

// How a value that can't be opened is shown.
pub trait Printed { internal printed(self) -> Text uses nothing }

Text is Printed {
  fn printed(self) -> Text { quoted(self) }
}

Str is Printed {
  fn printed(self) -> Text { quoted(self) }
}

Literal is Printed {
  fn printed(self) -> Text { quoted(self) }
}

Char is Printed {
  fn printed(self) -> Text { quoted("{self}") }
}

// What's left is a Bool or a closed value.
every Shown is Printed {
  fn printed(self) -> Text { on_one_line("{self}") }
}

every other type is Printed {
  fn printed(self) -> Text { "(hidden)" }
}

// Quotes a text as JSON does, and also escapes whatever could make it look like another text.
fn quoted(text: Str) -> Text {
  is_composed = text.is_ascii() or unicode.nfc(text) == text

  var line = ""
  for char in json.quote(text).chars {
    if ' ' <= char <= '~' or (is_composed and is_visible(char)) {
      line.push_char(char)
    } else {
      line.add(escaped(char))
    }
  }

  line
}

fn is_visible(char: Char) -> Bool {
  unicode.is_printable(char) and not unicode.is_default_ignorable(char)
}

fn escaped(char: Char) -> Text {
  "{char}".to_utf16().map(unit => `\u` + Int(unit).hex(4)).join("")
}

// Escapes each of Unicode's line breaks in JSON's way.
fn on_one_line(text: Str) -> Text {
  var line = ""
  for char in text.chars {
    match char {
      '\n' => line.add(`\n`)
      '\r' => line.add(`\r`)
      '\u{c}' => line.add(`\f`)
      '\u{b}' | '\u{85}' | '\u{2028}' | '\u{2029}' => line.add(escaped(char))
      else => line.push_char(char)
    }
  }

  line
}

pub type Places = Int where 0 <= it <= 18

// This gives what a Decimal prints unless it has its own way of printing, which might round it.
pub fn decimal(units: Int, places: Places) -> Text {
  if places == 0 { return "{units}" }
  sign = if units < 0 { "-" } else { "" }
  digits = "{units}".trim_prefix("-").pad_start(places + 1, '0')
  "{sign}{digits.first_bytes(digits.size - places)}.{digits.last_bytes(places)}"
}

// An optional that has a value reads as that value, unless it would then read as another does.
// That's so for the `none` of an inner optional, and so in turn for `some(none)`.
pub fn present(take value: Text) -> Text {
  var inside = value[..]
  while inside.strip_prefix("some(")?.strip_suffix(")") is some(rest) {
    decreases inside.size

    inside = rest
  }

  if inside == "none" { "some({value})" } else { value }
}

pub inline fn field(name: Str, value: Str) -> Text { "{name}: {value}" }

pub fn record(name: Str, fields: [Text]) -> Text {
  if fields.is_empty() { "{name} \{}" } else { "{name} \{ {fields.join(", ")} }" }
}

pub fn tuple(parts: [Text]) -> Text { "({parts.join(", ")})" }
pub fn list(items: [Text]) -> Text { "[{items.join(", ")}]" }

// A key or a set's member as it's shown. They go in order of rank, which is Value's `key_rank`, and
// then of text.
pub data Label { rank: i128, text: Text }

Label is Ordered

pub fn set(take members: List<Label>) -> Text {
  members.sort()
  "\{{members.map(member => member.text[..]).join(", ")}}"
}

// Closed keys may read alike. Their values then decide, so that the map's own order never shows.
pub fn map(take entries: List<(Label, Text)>) -> Text {
  entries.sort()
  "\{{entries.map(((key, value)) => "{key.text}: {value}").join(", ")}}"
}
