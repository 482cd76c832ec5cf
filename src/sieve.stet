// The sieve of Eratosthenes, on a segment of one arithmetic progression at a time.
//
// A segment's *candidates* are `first`, `first + stride` and so on. A stride with several small
// factors leaves out their multiples for free, and a segment needs nothing from the one before it,
// so any core can take any segment.
import cpu/simd512
import ./lanes
import ./modular

// A segment's bits fit in the processor's fastest cache.
pub const max_candidates = 1 << 18

// How many primes are handed over at once.
pub const batch_size = 512

// Primes below this cross off a block of bytes at a time, by copying from a pattern.
const pattern_limit = 320
const block_bytes = 256

// Primes below this cross off eight multiples in each pass, which may run past the segment's end.
const strand_limit = 4096

type Bits = [u8; max_candidates / 8 + 2 * strand_limit]

// The odd primes up to `limit`, in order.
pub fn odd_primes(limit: Int) -> List<u32> {
  require 0 <= limit < 1 << 32
  decreases limit

  if limit < 9 { return [u32(3), 5, 7].filter(prime => prime <= limit) }
  var primes = odd_primes(limit.isqrt()), first = (limit.isqrt() + 1) | 1
  sieve = Sieve(2, primes)
  while first <= limit {
    count = min((limit - first) / 2 + 1, max_candidates)
    sieve.segment(first, count).each_batch(indexes => {
      for index in indexes { primes.push(u32(first + 2 * Int(index))) }
    })

    first += 2 * count
  }

  primes
}

// Each prime has the negative inverse of the stride, which finds its first multiple in a segment.
pub type Sieve { pub readonly stride: Int, primes: List<u32>, inverses: List<u32> }
  where stride > 0 and inverses.size == primes.size

// Takes the odd primes, in order, up to the square root of the last candidate.
pub fn Sieve.new(stride: Int, odd_primes: [u32]) -> Sieve {
  require stride > 0, stride % 2 == 0

  primes = odd_primes.filter(prime => stride % prime != 0)
  inverses = primes.map(prime => u32(modular.negative_inverse(stride, prime)))
  Sieve { stride, primes, inverses }
}

// A set bit marks a candidate that isn't prime.
pub type Segment {
  pub readonly first: Int,
  pub readonly stride: Int,
  pub readonly count: Int,
  bits: Bits,
} where stride > 0 and 0 < count <= max_candidates

pub fn Segment.last(self) -> Int { @first + (@count - 1) * @stride }

// The candidates at these indexes.
pub simd fn Segment.find_numbers(self, indexes: [i32], edit numbers: [F64]) {
  require numbers.size == indexes.size

  simd512.enable()
  (first, stride) = (F64(@first), F64(@stride))
  for at, index in indexes { numbers[at] = F64(index).mul_add(stride, first) }
}

// `first` has to be above the last candidate's square root, or a prime would cross itself off.
pub fn Sieve.segment(self, first: Int, count: Int) -> Segment {
  require 0 < count <= max_candidates, 0 < first < 1 << 47, first.gcd(@stride) == 1
  require first + (count - 1) * @stride < first * first

  root = (first + (count - 1) * @stride).isqrt()
  needed = @primes.partition_point(prime => prime <= root)
  patterned = @primes[..needed].partition_point(prime => prime < pattern_limit)
  stranded = @primes[..needed].partition_point(prime => prime < min(strand_limit, count / 64))

  var segment = Segment {
    first,
    stride: @stride,
    count,
    bits: [0; max_candidates / 8 + 2 * strand_limit],
  }

  var starts = [u32(0); 256], at = 0
  while at < needed {
    end = min(
      at + starts.size,
      if at < patterned { patterned } else if at < stranded { stranded } else { needed },
    )
    primes = @primes[at..end]
    find_starts(primes, @inverses[at..end], first, edit starts[..primes.size])
    if at < patterned {
      copy_patterns(edit segment.bits, count, primes, starts[..primes.size])
    } else if at < stranded {
      cross_strands(edit segment.bits, count, primes, starts[..primes.size])
    } else {
      cross_singly(edit segment.bits, count, primes, starts[..primes.size])
    }

    at = end
  }

  for index in count..count.round_up(64) { segment.bits[index / 8] |= u8(1) << (index % 8) }
  segment
}

// The index of each prime's first multiple among the candidates.
simd fn find_starts(primes: [u32], inverses: [u32], first: Int, edit starts: [u32]) {
  require inverses.size == primes.size, starts.size == primes.size

  simd512.enable()
  for at in 0..primes.size {
    prime = F64(primes[at])
    reciprocal = 1.0 / prime
    start = lanes.reduce(
      lanes.reduce(F64(first), prime, reciprocal) * F64(inverses[at]),
      prime,
      reciprocal,
    )
    starts[at] = u32(lanes.to_u64(if start < 0.0 { start + prime } else { start }))
  }
}

// For each prime, bytes in which every multiple of it has its bit set. They repeat after that many
// bytes, and go on for a block more.
type Patterns { bytes: List<u8>, places: [u32; pattern_limit] }

const patterns = make_patterns()

fn make_patterns() -> Patterns {
  var made = Patterns { bytes: [], places: [0; pattern_limit] }
  for prime in 3..pattern_limit {
    if not every factor in 2..=prime.isqrt() { prime % factor != 0 } { continue }
    place = made.bytes.size
    made.places[prime] = u32(place)
    made.bytes.grow_by(prime + block_bytes, 0)
    for bit in 0..8 * (prime + block_bytes) by prime {
      made.bytes[place + bit / 8] |= u8(1) << (bit % 8)
    }
  }

  made
}

// Where a prime is in its pattern.
type Cursor { at: Size, end: Size, step: Size, prime: Size }

simd fn copy_patterns(edit bits: Bits, count: Int, primes: [u32], starts: [u32]) {
  require 0 <= count <= max_candidates, starts.size == primes.size

  simd512.enable()
  var cursors = List.filled_by(primes.size, at => {
    prime = Int(primes[at])
    place = Int(patterns.places[prime])

    // This many bytes in, the pattern has a multiple at the start's bit.
    half = (prime + 1) / 2
    skipped = (prime - starts[at]) * half * half * half % prime
    Cursor { at: place + skipped, end: place + prime, step: block_bytes % prime, prime }
  })

  for block in 0..count.ceil_div(8 * block_bytes) {
    var rows = [[u8(0); 64]; block_bytes / 64]
    for edit cursor in cursors {
      pattern = patterns.bytes[cursor.at..cursor.at + block_bytes]
      for row in 0..rows.size {
        for k in 0..64 { rows[row][k] |= pattern[64 * row + k] }
      }

      next = cursor.at + cursor.step
      cursor.at = next - cursor.prime * Int(next >= cursor.end)
    }

    for row in 0..rows.size {
      for k in 0..64 { bits[block * block_bytes + 64 * row + k] = rows[row][k] }
    }
  }
}

// Every eighth multiple is at the same bit of its byte, so eight strands each keep one mask.
fn cross_strands(edit bits: Bits, count: Int, primes: [u32], starts: [u32]) {
  require 0 <= count <= max_candidates, starts.size == primes.size

  for at, prime in primes {
    var offsets: [Offset; 8] = [0; 8], masks = [u8(0); 8]
    for strand in 0..8 {
      index = Int(starts[at]) + strand * Int(prime)
      (offsets[strand], masks[strand]) = (index >> 3, u8(1) << (index & 7))
    }

    for byte in 0..(count + 7) / 8 by Int(prime) {
      for strand in 0..8 { bits[byte + offsets[strand]] |= masks[strand] }
    }
  }
}

type Offset = Int where 0 <= it < strand_limit

// Each prime has one multiple that may or may not be in the segment. That one goes to the bit after
// the last if it isn't, because a branch there couldn't be predicted.
simd fn cross_singly(edit bits: Bits, count: Int, primes: [u32], starts: [u32]) {
  require 0 <= count <= max_candidates, starts.size == primes.size

  for at, prime in primes {
    var index = Int(starts[at])
    for _ in 0..u32(count) / prime {
      cross(edit bits, index)
      index += prime
    }

    cross(edit bits, min(index, count))
  }
}

inline fn cross(edit bits: Bits, index: Int) {
  require 0 <= index <= max_candidates

  at = 4 * (index >> 5)
  bits.store_le32(at, bits.load_le32(at) | (u32(1) << (index & 31)))
}

type Bit = i32 where 0 <= it < 8

// For each byte, the positions of its clear bits, and then zeros.
const clear_bits = List.filled_by(256, byte => {
  var positions: [Bit; 8] = [0; 8], found = 0
  for bit in 0..8 {
    if (byte >> bit) & 1 == 0 {
      positions[found] = i32(bit)
      found += 1
    }
  }

  positions
})

// Passes on the indexes of the primes, in order. Each batch but the last is full, and none is
// empty.
pub fn Segment.each_batch(self, handle: fn([i32])) {
  words = @count.ceil_div(64)
  var found = [i32(0); batch_size + 64], size = 0, word = 0
  while word < words or size > 0 {
    (word, size) = collect(@bits, word, words, edit found, size)
    handed = min(size, batch_size)
    if handed > 0 { handle(found[..handed]) }
    found.copy_items(handed, 0, size - handed)
    size -= handed
  }
}

// Adds primes to the `kept` in `found`, from a word of 64 bits at a time, until there's a batch.
// Returns the next word and the new size.
simd fn collect(
  bits: Bits,
  first: Int,
  end: Int,
  edit found: [i32; batch_size + 64],
  kept: Int,
) -> (Int, Int) {
  require 0 <= first <= end <= max_candidates / 64, 0 <= kept

  var word = first, size = kept
  while word < end and size < batch_size {
    for place in 0..8 {
      byte = u64(bits[8 * word + place])
      positions = clear_bits[Int(byte)]
      for k in 0..8 {
        found[size + k] = i32(64 * word) + (positions[k] | i32(8 * place))
      }

      size += (byte ^ 255).count_ones()
    }

    word += 1
  }

  (word, size)
}
