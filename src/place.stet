// Reads the ways in which a player can name a pace: 1,000,000, 2.5m, 2^20, 10! or 0xCAFE, and
// +500 or -500 for a distance from where they stand.
import ./pace { Pace, last_pace }

pub table Refusal | message: LogLine {
  unreadable      | "that isn't a place. Try 1,000,000, 2.5m, 2^20, 10!, 0xCAFE or +500"
  between_paces   | "that falls between two paces"
  before_start    | "that's before the trailhead, at pace 0"
  past_end        | "that's past the end of the trail, at pace 10^13"
}

table Suffix | zeros: Int {
  k          | 3
  m          | 6
  b          | 9
  t          | 12
}

// A number within a place, which may be off the trail though the place isn't, as in
// 1^99999999999999. All that are past the last pace lead to the same places, so `too_far` stands
// for each of them.
type Number = Int where 0 <= it <= too_far

const too_far = last_pace + 1

pub fn read(typed: Str, here: Pace = 0) -> Pace {
  // A distance is measured from here. It's refused just when it can't be read or leaves the trail.
  claim amount.calls.size == 1
  claim before amount(rest) { rest == without_sign(typed.trim().lower_ascii()) }
  claim if amount failed _ { fails }
  claim every amount returned paces {
    if 0 <= destination(typed.trim().lower_ascii(), here, paces) <= last_pace {
      succeeds and result == destination(typed.trim().lower_ascii(), here, paces)
    } else {
      fails
    }
  }

  // A refusal never names the end of the trail that the hiker was heading away from.
  claim if typed.trim().lower_ascii().starts_with("-") {
    never fails Refusal.past_end
  } else {
    never fails Refusal.before_start
  }

  text = typed.trim().lower_ascii()
  if text.strip_prefix("+") is some(distance) { return on_trail(here + amount(distance)) }
  if text.strip_prefix("-") is some(distance) {
    paces = amount(distance) catch :past_end { fail Refusal.before_start }
    return on_trail(here - paces)
  }

  amount(text)
}

fn amount(spaced: Str) -> Pace {
  claim never fails Refusal.before_start

  text = spaced.trim()
  if text.strip_prefix("0x") is some(digits) { return on_trail(number(digits, 16)) }
  if text.strip_suffix("!") is some(n) { return factorial(decimal(n)) }
  if text.cut('^') is (base, some(exponent)) { return power(decimal(base), decimal(exponent)) }
  for suffix in Suffix.all {
    if text.strip_suffix(suffix.name) is some(n) { return with_point(n.trim(), suffix.zeros) }
  }

  with_point(text, 0)
}

// Reads a number that may have a decimal point, and multiplies it by 10^zeros.
fn with_point(text: Str, zeros: Int) -> Pace {
  (before_point, rest) = text.cut('.')
  whole = decimal(before_point)
  after_point = rest else "0"
  if not is_number(after_point, 10) { fail Refusal.unreadable }
  padded = after_point.pad_end(zeros, '0')
  if padded[zeros..].bytes.any(digit => digit != '0') { fail Refusal.between_paces }
  on_trail(number("{whole}{padded[..zeros]}", 10))
}

fn decimal(text: Str) -> Number {
  groups = text.trim().split(',').list()
  if groups.size > 1 and not are_thousands(groups) { fail Refusal.unreadable }
  number(groups.join(""), 10)
}

// Commas have to mark thousands, so that 1,5m isn't taken for 15m, nor 0,500k for 500k.
fn are_thousands(groups: [Str]) -> Bool {
  1 <= groups[0].size <= 3
    and not groups[0].starts_with("0")
    and groups[1..].all(group => group.size == 3)
}

fn is_number(text: Str, radix: Int) -> Bool {
  not text.is_empty() and text.bytes.all(digit => digit.to_digit(radix) is not none)
}

fn number(text: Str, radix: Int) -> Number {
  require 2 <= radix <= 36
  claim if is_number(text, radix) {
    succeeds and result == min(value_of_digits(text, radix), too_far)
  } else {
    fails Refusal.unreadable
  }

  if not is_number(text, radix) { fail Refusal.unreadable }
  min(text.parse_digits(radix) else too_far, too_far)
}

fn power(base: Number, exponent: Number) -> Pace {
  claim succeeds == (0 <= Int(base).power(exponent) <= last_pace)
  claim if succeeds { result == Int(base).power(exponent) }

  on_trail(Int(base).checked_pow(exponent) else fail Refusal.past_end)
}

fn factorial(n: Number) -> Pace {
  claim succeeds == (factorial_of(n) <= last_pace)
  claim if succeeds { result == factorial_of(n) }

  var product: Pace = 1
  for factor in 1..n + 1 {
    // The product has each factor that comes before this one.
    invariant product == factorial_of(factor - 1)

    proof factorials_grow(factor, n)
    product = on_trail(i128(product) * factor)
  }

  product
}

fn on_trail(n: i128) -> Pace {
  claim succeeds == (0 <= n <= last_pace)
  claim if succeeds { result == n }
  claim (fails Refusal.before_start) == (n < 0)

  if n < 0 { fail Refusal.before_start }
  Pace.of(n) else fail Refusal.past_end
}

// What the claims mean

spec fn without_sign(text: [u8]) -> [u8] {
  if text.first() is some('+' | '-') { text[1..] } else { text }
}

spec fn destination(text: [u8], here: Int, paces: Int) -> Int {
  match text.first() {
    some('+') => here + paces
    some('-') => here - paces
    else => paces
  }
}

spec fn factorial_of(n: Int) -> Int {
  claim result >= 1

  if n <= 0 { 1 } else { n * factorial_of(n - 1) }
}

proof fn factorials_grow(low: Int, high: Int) {
  require 0 <= low <= high
  decreases high
  claim factorial_of(low) <= factorial_of(high)

  if low < high { factorials_grow(low, high - 1) }
}
