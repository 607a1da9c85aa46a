// What the test files share.

import changeover { Recipe, Value }
import sorted { SortedMap }

pub const nan = 0.0 / 0.0

// Recipes with one field, of any type. Only the wetted one can hold a list of recipes, say.
pub data Wetted<T> { value: T }
pub data Unmarked<T> { value: T }

pub Wetted<T: Value> is Recipe { value as :wetted }
pub Unmarked<T: Value> is Recipe {}

pub fn printed<R: Recipe>(current: R, next: R) -> Text { "{changeover.sheet(current, next)}" }

// The value as a sheet shows it whole.
pub fn text_of<T: Value>(take value: T) -> Text {
  sheet = changeover.sheet(Unmarked<T?> { value: none }, Unmarked<T?> { value: some(value) })
  sheet.steps[0].changes[0].new_value
}

pub fn sorted_map<K: Key + Ordered + Copy, V: Copy>(entries: [(K, V)]) -> SortedMap<K, V> {
  var map = SortedMap<K, V>.new()
  for (key, value) in entries { _ = map.put(key, value) }
  map
}
