// Reads and writes times as a coach does. They're kept in whole hundredths of a second, so that
// margins add up exactly.

// From a hundredth of a second up to 99:59.99.
pub type Time = Int where 1 <= it < 600_000

// Reads "3:24.6" or "204.6". A phone's number pad has no colon, so "3.24.6" is read too, and a
// comma may stand for a point.
pub fn parse(typed: Str) -> Time? {
  text = typed.trim().replace(",", ".")
  (first, rest) = text.cut(if text.bytes.count(byte => byte == '.') == 2 { '.' } else { ':' })
  after_minutes = rest else return Time.of(try parse_seconds(first))
  seconds = try parse_seconds(after_minutes)

  // "3:5" could be a slip for 3:05 or for 3:50, so the seconds need both their digits.
  if after_minutes.cut('.').0.size != 2 or seconds >= 6000 { return none }
  Time.of((try parse_number(first, 2)) * 6000 + seconds)
}

fn parse_seconds(text: Str) -> Int? {
  (whole, fraction) = text.cut('.')
  digits = fraction else "0"
  scale = if digits.size == 1 { 10 } else { 1 }
  (try parse_number(whole, 4)) * 100 + (try parse_number(digits, 2)) * scale
}

fn parse_number(text: Str, most_digits: Int) -> Int? {
  if text.size > most_digits { return none }
  text.parse_digits(10)
}

// Writes a time as "3:24.6".
pub fn clock(time: Time) -> Text {
  claim parse(result) == time and not result.is_blank()

  (minutes, whole, fraction) = ("{time / 6000}", (time % 6000 / 100).zero_pad(2), decimals(time))
  written = "{minutes}:{whole}.{fraction}"
  prove is_short_number(minutes) and minutes.parse_digits(10) == time / 6000
  prove is_short_number(whole) and whole.size == 2 and whole.parse_digits(10) == time % 6000 / 100
  prove is_short_number(fraction)
  prove fraction.parse_digits(10) == if fraction.size == 1 { time % 100 / 10 } else { time % 100 }
  proof reads_by_parts(written, minutes, whole, fraction)
  written
}

spec fn is_short_number(text: Str) -> Bool {
  1 <= text.size <= 2 and every byte in text.bytes { '0' <= byte <= '9' }
}

// What each stage of `parse` makes of a time that `clock` wrote.
proof fn reads_by_parts(written: Str, minutes: Str, whole: Str, fraction: Str) {
  require is_short_number(minutes), is_short_number(whole), is_short_number(fraction)
  require written == "{minutes}:{whole}.{fraction}"
  claim not written.is_blank()
  claim written.trim() == written
  claim written.replace(",", ".") == written
  claim written.bytes.count(byte => byte == '.') == 1
  claim written.cut(':').0 == minutes
  claim written.cut(':').1 is some(rest)
    and rest.cut('.').0 == whole
    and rest.cut('.').1 == some(fraction.bytes)
}

// Writes the size of a margin as "2.4 s", whichever way it goes.
pub fn seconds(margin: Int) -> Text { "{margin.abs() / 100}.{decimals(margin.abs())} s" }

// Writes a margin as "+2.4 s" or "−2.4 s".
pub fn signed(margin: Int) -> Text {
  sign = if margin > 0 { "+" } else if margin < 0 { "−" } else { "" }
  "{sign}{seconds(margin)}"
}

fn decimals(hundredths: Int) -> Text {
  if hundredths % 10 == 0 { "{hundredths % 100 / 10}" } else { (hundredths % 100).zero_pad(2) }
}
