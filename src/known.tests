// Facts about pi that don't come from the code under test.
import big { Nat }

// The 3, and then the digits that begin Blowfish's table of subkeys.
pub const opening =
  "3243F6A8885A308D313198A2E03707344A4093822299F31D0082EFA98EC4E6C89452821E638D01377"

// Pi's first `count` hexadecimal digits, by Machin's formula: 16 atan(1/5) - 4 atan(1/239).
pub fn machin_digits(count: Size) -> Text {
  scale = Nat.from_u64(1).shl(4 * count + 64)
  pi = arctangent_of_inverse(5, scale).shl(4).checked_sub(arctangent_of_inverse(239, scale).shl(2))
  (pi else panic("pi is positive")).to_radix(16).upper_ascii().first_bytes(count)
}

fn arctangent_of_inverse(x: u64, scale: Nat) -> Nat {
  var added = Nat.zero(), subtracted = Nat.zero(), power = divide(scale, x), n: u64 = 1
  while not power.is_zero() {
    term = divide(power, n)
    if n % 4 == 1 { added = added.add(term) } else { subtracted = subtracted.add(term) }
    power = divide(power, x * x)
    n += 2
  }

  added.checked_sub(subtracted) else panic("the terms shrink")
}

pub fn divide(dividend: Nat, divisor: u64) -> Nat {
  dividend.div_rem(Nat.from_u64(divisor))?.quotient else panic("the divisor isn't zero")
}

expect machin_digits(opening.size) == opening
