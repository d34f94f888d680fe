// Times of day, to the minute.

pub const day = 1440

// A time of day, in minutes after midnight, or a length of time that's less than a day.
pub type Minutes = Int where 0 <= it < day

// Minutes after the midnight that begins a train's day. It keeps counting past the next midnight,
// and is negative on the evening before.
pub type Time = Int

// The times from one to another, with both included. Unlike a booking, it doesn't repeat each day.
pub data Period { earliest: Time, latest: Time } where earliest <= latest

pub spec fn Period.has(self, time: Int) -> Bool { @earliest <= time <= @latest }

pub fn Period.size(self) -> Int { @latest - @earliest + 1 }

pub fn Period.intersection(self, other: Period) -> Period? {
  (earliest, latest) = (max(@earliest, other.earliest), min(@latest, other.latest))
  if earliest <= latest { Period { earliest, latest } } else { none }
}

pub fn Period.moved(self, minutes: Int) -> Period {
  Period { earliest: @earliest + minutes, latest: @latest + minutes }
}

// The times that come after one of its own by any number of minutes in `gap`.
pub fn Period.after(self, gap: Period) -> Period {
  Period { earliest: @earliest + gap.earliest, latest: @latest + gap.latest }
}

// Returns the first time, from `start` on, at which the clock shows one of its times.
pub fn Period.next_by_clock(self, start: Time) -> Time {
  since = time_of_day(start - @earliest)
  if since < @size() { start } else { start - since + day }
}

// Moves it by whole days to where it's nearest to this time, or to the later of two as near.
pub fn Period.on_day_nearest(self, time: Time) -> Period {
  spec moved_by = result.earliest - @earliest
  claim moved_by.floor_mod(day) == 0 and result.latest == @latest + moved_by
  claim every days: Int {
    if days > 0 {
      result.distance(time) < result.distance(time - days * day)
        and result.distance(time) <= result.distance(time + days * day)
    }
  }

  before = @moved((time - @earliest).floor_div(day) * day)
  if time - before.latest < before.earliest + day - time { before } else { before.moved(day) }
}

spec fn Period.distance(self, time: Int) -> Int { max(max(@earliest - time, time - @latest), 0) }

// The text of midnight, with its first byte in the lowest bits.
pub const midnight_bytes: u64 = "00:00".bytes.load_le64_padded()

// Reads a time such as "09:05". It refuses "9:05", which may have been meant as the evening.
pub fn parse(word: Str) -> Minutes? {
  claim if result is not none { word.size == 5 and word[2] == ':' }

  (hour_digits, some(minute_digits)) = word.cut(':') else return none
  if hour_digits.size != 2 or minute_digits.size != 2 { return none }
  hour = try hour_digits.parse_digits(10)
  minute = try minute_digits.parse_digits(10)
  if hour >= 24 or minute >= 60 { return none }
  Int(hour * 60 + minute)
}

pub fn time_of_day(time: Time) -> Minutes { time.floor_mod(day) }

pub fn text(time: Time) -> Text {
  minutes = time_of_day(time)
  "{(minutes / 60).zero_pad(2)}:{(minutes % 60).zero_pad(2)}"
}

// Returns the first time, from `start` on, at which the clock shows `shown`.
pub fn next(start: Time, shown: Minutes) -> Time {
  claim start <= result < start + day and result.floor_mod(day) == shown

  start + time_of_day(shown - start)
}

// The minutes from one time of day until another next comes round.
pub inline fn minutes_until(from: Minutes, to: Minutes) -> Minutes {
  claim result == (to - from).floor_mod(day)

  to - from + day * Int(to < from)
}

// The time of day that's so many minutes after another.
pub inline fn later(start: Minutes, minutes: Minutes) -> Minutes {
  if start + minutes < day { start + minutes } else { start + minutes - day }
}

expect parse("09:05") == 545 and parse("9:05") is none
expect parse(each("24:00", "10:60", "10:5", "1005", ":05", "-1:00", "010:00", "")) is none
expect text(-1) == "23:59" and text(day + 5) == "00:05"
expect next(23 * 60, 10) == day + 10
expect later(1430, 9) == 1439 and later(1430, 10) == 0

test "every time of day reads back" {
  for minutes in 0..day { expect parse(text(minutes)) == minutes }
}
