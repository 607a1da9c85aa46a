// Stet's own values that have public parts, but that a supervisor reads as one.

import addr { Addr }
import big { Integer }
import changeover { Recipe }
import time
import uuid { Uuid }
import zone { LocalTime }

data Run { batch: Uuid, starts: LocalTime, robot: Addr, count: Integer, ends: LocalTime? }

Run is Recipe { batch as :wetted }

fn january(day: time.Day, hour: time.Hour) -> LocalTime {
  LocalTime {
    date: time.Date { year: 2027, month: 1, day },
    time: time.TimeOfDay { hour, minute: 0, second: 0, ms: 0 },
  }
}

test "a UUID, a local time, an IP address and a big number are each one value" {
  current = Run {
    batch: uuid.dns_namespace,
    starts: january(7, 22),
    robot: :v4(0xc0a8_0101),
    count: Integer.from_int(-5),
    ends: none,
  }

  next = Run {
    batch: uuid.url_namespace,
    starts: january(8, 6),
    robot: :v4(0xc0a8_0102),
    count: Integer.from_i128(1 << 64),
    ends: january(8, 6),
  }

  expect "{changeover.sheet(current, next)}" == `
    full flush
    refill: batch
      batch: 6ba7b810-9dad-11d1-80b4-00c04fd430c8 -> 6ba7b811-9dad-11d1-80b4-00c04fd430c8
    adjust: starts
      starts: 2027-01-07T22:00:00 -> 2027-01-08T06:00:00
    adjust: robot
      robot: 192.168.1.1 -> 192.168.1.2
    adjust: count
      count: -5 -> 18446744073709551616
    adjust: ends
      ends: none -> 2027-01-08T06:00:00
    `
}
