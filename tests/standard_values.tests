// Stet's own values, such as dates and UUIDs, which a supervisor reads as one whatever their parts.

import addr { Addr }
import big { Integer, Nat }
import changeover { Recipe, Value }
import time
import uuid { Uuid }
import zone { LocalTime }
import ./helpers { Unmarked, printed, text_of }

data Run { batch: Uuid, starts: LocalTime, robot: Addr, count: Integer, ends: LocalTime? }

Run is Recipe { batch as :wetted }

fn january(day: time.Day, hour: time.Hour) -> LocalTime {
  LocalTime {
    date: time.Date { year: 2027, month: 1, day },
    time: time.TimeOfDay { hour, minute: 0, second: 0, ms: 0 },
  }
}

test "a UUID, a local time, an IP address and a big number are each one value" {
  current = Run {
    batch: uuid.dns_namespace,
    starts: january(7, 22),
    robot: :v4(0xc0a8_0101),
    count: Integer.from_int(-5),
    ends: none,
  }

  next = Run {
    batch: uuid.url_namespace,
    starts: january(8, 6),
    robot: :v4(0xc0a8_0102),
    count: Integer.from_i128(1 << 64),
    ends: january(8, 6),
  }

  expect printed(current, next) == `
    full flush
    refill: batch
      batch: 6ba7b810-9dad-11d1-80b4-00c04fd430c8 -> 6ba7b811-9dad-11d1-80b4-00c04fd430c8
    adjust: starts
      starts: 2027-01-07T22:00:00 -> 2027-01-08T06:00:00
    adjust: robot
      robot: 192.168.1.1 -> 192.168.1.2
    adjust: count
      count: -5 -> 18446744073709551616
    adjust: ends
      ends: none -> 2027-01-08T06:00:00
    `
}

fn changes<T: Value>(take current: T, take next: T) -> List<Text> {
  sheet = changeover.sheet(Unmarked<T> { value: current }, Unmarked<T> { value: next })
  sheet.steps.flat_map(entry => entry.changes.map(change => "{change}"))
}

test "dates, times and durations are shown as they print" {
  expect text_of(time.Date { year: 2027, month: 1, day: 7 }) == "2027-01-07"
  expect text_of(time.YearMonth { year: 2027, month: 1 }) == "2027-01"
  expect text_of(time.TimeOfDay { hour: 6, minute: 0, second: 0, ms: 5 }) == "06:00:00.005"
  expect text_of((1500ms, time.NanoDuration { ns: 1 })) == "(1.5s, 1ns)"
  expect text_of(Moment.epoch() + 1us) == "1970-01-01T00:00:00.000001Z"
}

test "a date is one value" {
  date = time.Date { year: 2027, month: 1, day: 7 }
  expect changes(date, time.Date { ..date, day: 8 }) == ["value: 2027-01-07 -> 2027-01-08"]
}

// However the two are held, each is one value that's shown as it prints.
fn expect_as_printed<T: Value + Shown + Key + Copy + Owned>(a: T, b: T) {
  expect changes(a, a).is_empty()
  if a == b { return }

  expect "{a}" != "{b}"
  expect changes(a, b) == ["value: {a} -> {b}"]
  expect changes<T?>(a, b) == ["value: {a} -> {b}"]
  expect changes<T?>(none, b) == ["value: none -> {b}"]
  expect changes(Box.of(a), Box.of(b)) == ["value: {a} -> {b}"]
  expect changes<List<T>>([a], [b, a]) == ["value[0]: {a} -> {b}", "value[1]: (absent) -> {a}"]
  expect changes((a, 1), (b, 1)) == ["value: ({a}, 1) -> ({b}, 1)"]
  expect changes(Set.of([a]), Set.of([b])) == ["value: \{{a}} -> \{{b}}"]
  expect changes(Map.of_pairs([(a, a)]), Map.of_pairs([(a, b)])) == ["value[{a}]: {a} -> {b}"]
}

test "any UUID is shown as it prints" (a: Uuid, b: Uuid) { expect_as_printed(a, b) }
test "so is any local time" (a: LocalTime, b: LocalTime) { expect_as_printed(a, b) }
test "so is any IP address" (a: Addr, b: Addr) { expect_as_printed(a, b) }
test "so is any big number" (a: Integer, b: Integer) { expect_as_printed(a, b) }
test "so is any big number with no sign" (a: Nat, b: Nat) { expect_as_printed(a, b) }

test "values that could be taken for each other read differently" {
  night = january(7, 22)
  huge = Nat.from_u64(10).pow(big.max_decimal_digits * 2)

  expect_as_printed(night, night.plus(1ms) else panic("it's in range"))
  expect_as_printed(Addr.v4(0xc0a8_0101), Addr.v6(0, each(0xc0a8_0101, 0xffff_c0a8_0101)))
  expect_as_printed(huge, huge.add(Nat.from_u64(1)))
}

test "a record that holds one is still opened" {
  current = addr.Endpoint { address: :v4(0x0a00_0001), port: 80 }
  next = addr.Endpoint { address: :v6(0, 1), port: 81 }

  expect changes(current, next) == ["value.address: 10.0.0.1 -> ::1", "value.port: 80 -> 81"]
}
