// Reads and prints times in ADM's notation. Nothing is rounded in either direction.
import big { Nat }
import system
import ./seconds { Seconds }

pub table TimeError | reason: Str {
  malformed         | "expected hh:mm:ss.zzzzz, or hh:mm:ss.zzzzzSfffff for samples over a rate"
  over_59           | "minutes and seconds go up to 59"
  zero_rate         | "the sample rate is 0"
  too_many_samples  | "the samples after the point make a second or more"
}

// The rates that a time is printed at if it has no exact decimal, in order of preference.
const usual_rates = [48_000, 44_100, 96_000, 88_200, 192_000]

fn number(digits: Str) -> Nat {
  Nat.parse_decimal(digits, system.no_limit) else fail TimeError.malformed
}

fn below_sixty(digits: Str) -> Int {
  if digits.size != 2 { fail TimeError.malformed }
  value = digits.parse_digits(10) else fail TimeError.malformed
  if value > 59 { fail TimeError.over_59 }
  value
}

// Reads hh:mm:ss, or a plain count of seconds.
fn whole_seconds(text: Str) -> Nat {
  match text.split(':').list() {
    [count] => number(count)
    [hours, minutes, count] => {
      past_hour = below_sixty(minutes) * 60 + below_sixty(count)
      number(hours).mul(Nat.from_u64(3600)).add(Nat.from_u64(u64(past_hour)))
    }
    else => fail TimeError.malformed
  }
}

fn samples(count: Str, rate_digits: Str) -> Seconds {
  rate = number(rate_digits)
  if rate.is_zero() { fail TimeError.zero_rate }
  Seconds { count: number(count), rate }
}

// Reads what follows the point.
fn part_of_second(text: Str) -> Seconds {
  (count, some(rate)) = text.cut('S')
    else return Seconds { count: number(text), rate: Nat.from_u64(10).pow(text.size) }

  part = samples(count, rate)
  if part.count.compare(part.rate) >= 0 { fail TimeError.too_many_samples }
  part
}

// Reads 00:00:01.5 or 00:00:01.24000S48000, or one of their short forms, 1.5 and 72000S48000.
pub fn parse(text: Str) -> Seconds {
  if text.cut('.') is (whole, some(fraction)) {
    // Samples follow a point only after hh:mm:ss, since 144000.0S48000 could be meant as 3 s.
    if fraction.has('S') and whole.count(":") != 2 { fail TimeError.malformed }

    part = part_of_second(fraction)
    return Seconds { count: whole_seconds(whole).mul(part.rate).add(part.count), rate: part.rate }
  }

  if text.cut('S') is (count, some(rate)) { return samples(count, rate) }

  // A bare number could be meant as seconds or as samples.
  if not text.has(':') { fail TimeError.malformed }
  Seconds { count: whole_seconds(text), rate: Nat.from_u64(1) }
}

fn divide(a: Nat, b: Nat) -> big.NatDivision { a.div_rem(b) else panic("a rate is never 0") }

// Returns the same time at another rate, if it falls on one of that rate's ticks.
fn at_rate(time: Seconds, rate: Nat) -> Seconds? {
  require not rate.is_zero()

  division = divide(time.count.mul(rate), time.rate)
  if division.remainder.is_zero() { Seconds { count: division.quotient, rate } } else { none }
}

// Returns the whole seconds and the digits after the point, if those come to an end.
fn as_decimal(time: Seconds) -> (Nat, Text)? {
  // If they end, there's at most one for each factor of 2 or 5 in the rate.
  places = time.rate.bit_length()
  scaled = try at_rate(time, Nat.from_u64(10).pow(places))
  division = divide(scaled.count, scaled.rate)
  digits = division.remainder.decimal().pad_start(places, '0')
  (division.quotient, copy digits.trim_end_chars("0"))
}

// Returns the same time at a usual sample rate if it fits one, and otherwise in its lowest terms.
fn as_samples(time: Seconds) -> Seconds {
  for usual in usual_rates {
    if at_rate(time, Nat.from_u64(u64(usual))) is some(fitted) { return fitted }
  }

  common = time.count.gcd(time.rate)
  rate = divide(time.rate, common).quotient
  if rate.is_zero() { panic("a common divisor is no larger than the rate") }
  Seconds { count: divide(time.count, common).quotient, rate }
}

fn clock_text(whole: Nat) -> Text {
  hours = divide(whole, Nat.from_u64(3600))
  rest = hours.remainder.to_u64() else panic("a remainder is below its divisor")
  "{hours.quotient.decimal().pad_start(2, '0')}:{(rest / 60).zero_pad(2)}:{(rest % 60).zero_pad(2)}"
}

// Prints a point in time as it could be written in a file.
pub fn time_text(time: Seconds) -> Text {
  if as_decimal(time) is some((whole, digits)) {
    return "{clock_text(whole)}.{digits.pad_end(5, '0')}"
  }

  fitted = as_samples(time)
  division = divide(fitted.count, fitted.rate)
  rate = fitted.rate.decimal()
  "{clock_text(division.quotient)}.{division.remainder.decimal().pad_start(rate.size, '0')}S{rate}"
}

// Prints a length, as in "0.25 s" or "1/48000 s".
pub fn length_text(length: Seconds) -> Text {
  if as_decimal(length) is some((whole, digits)) {
    return if digits.is_empty() { "{whole} s" } else { "{whole}.{digits} s" }
  }

  fitted = as_samples(length)
  "{fitted.count}/{fitted.rate} s"
}
