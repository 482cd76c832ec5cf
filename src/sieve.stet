// The sieve of Eratosthenes, on a segment of one arithmetic progression at a time.
//
// A segment's *candidates* are `first`, `first + stride` and so on. A stride with several small
// factors leaves out their multiples for free, and a segment needs nothing from the one before it,
// so any core can take any segment.
import cpu/simd512
import ./lanes
import ./modular

part plain_sieve

// A segment's bits fit in the processor's fastest cache.
pub const max_candidates = 1 << 18

// How many primes are handed over at once.
pub const batch_size = 6 * lanes.rows_size

// Primes below this cross off a block of bytes at a time, by copying from a pattern.
const pattern_limit = 320
const block_bytes = 256

// Primes below this cross off eight multiples in each pass, which may run past the segment's end.
const strand_limit = 4096

// The larger ones cross off in groups of this many.
const side_by_side = 32

// One that's no more than the square root of the largest denominator.
pub type Prime = u32 where 3 <= it < 1 << 24

type Residue = u32 where it < 1 << 24

type Bits = [u8; max_candidates / 8 + 2 * strand_limit]

// The odd primes up to `limit`, in order.
pub fn odd_primes(limit: Int) -> List<Prime> {
  require 0 <= limit < 1 << 24
  decreases limit

  if limit < 9 { return [Prime(3), 5, 7].filter(prime => prime <= limit) }
  var primes = odd_primes(limit.isqrt()), first = (limit.isqrt() + 1) | 1
  sieve = Sieve(2, primes)

  // About limit / ln(limit) of them are expected, and this is a little more.
  primes.reserve_exact(limit * 8 / (5 * limit.bit_width()))
  while first <= limit {
    count = min((limit - first) / 2 + 1, max_candidates)
    sieve.segment(first, count).each_batch(indexes => {
      for index in indexes { primes.push(Prime(first + 2 * Int(index))) }
    })

    first += 2 * count
  }

  primes
}

// Each prime has the negative inverse of the stride, which finds its first multiple in a segment.
pub type Sieve { pub readonly stride: Int, primes: List<Prime>, inverses: List<Residue> }
  where stride > 0 and inverses.size == primes.size
  claim every at, prime in @primes { (Int(@inverses[at]) * @stride + 1) % prime == 0 }

// Takes the odd primes, in order, up to the square root of the last candidate.
pub fn Sieve.new(stride: Int, odd_primes: [Prime]) -> Sieve {
  require stride > 0, stride % 2 == 0
  claim result.stride == stride
  claim result.primes == odd_primes.filter(prime => stride % prime != 0)

  var primes = copy odd_primes
  primes.retain(prime => stride % prime != 0)
  inverses = primes.map(prime => Residue(modular.negative_inverse(stride, prime)))
  Sieve { stride, primes, inverses }
}

// A set bit marks a candidate that isn't prime.
pub type Segment {
  pub readonly first: Int,
  pub readonly stride: Int,
  pub readonly count: Int,
  bits: Bits,
} where stride > 0 and 0 < count <= max_candidates

pub fn Segment.last(self) -> Int { @first + (@count - 1) * @stride }

// The candidates at these indexes.
pub simd fn Segment.find_numbers(self, indexes: [i32], edit numbers: [F64]) {
  require numbers.size == indexes.size

  simd512.enable()
  (first, stride) = (F64(@first), F64(@stride))
  for at, index in indexes { numbers[at] = F64(index).mul_add(stride, first) }
}

// `first` can't share a factor with the stride. It has to be above the last candidate's square
// root, or a prime would cross itself off.
pub fn Sieve.segment(self, first: Int, count: Int) -> Segment {
  require 0 < count <= max_candidates, 0 < first < 1 << 47
  require first + (count - 1) * @stride < first * first
  claim result.first == first and result.stride == @stride and result.count == count

  // Floats find each prime's first multiple, so this can't be proved.
  tested claim if @has_primes_in_order() { result.marks() == @plain_marks(first, count) }

  root = (first + (count - 1) * @stride).isqrt()
  needed = @primes.partition_point(prime => prime <= root)
  patterned = @primes[..needed].partition_point(prime => prime < pattern_limit)
  stranded = @primes[..needed].partition_point(
    prime => prime < (count / 32).clamp(pattern_limit, strand_limit)
  )

  var segment = Segment {
    first,
    stride: @stride,
    count,
    bits: [0; max_candidates / 8 + 2 * strand_limit],
  }

  copy_patterns(edit segment.bits, count, @primes[..patterned], @starts(0, patterned, first))
  cross_strands(
    edit segment.bits,
    count,
    @primes[patterned..stranded],
    @starts(patterned, stranded, first),
  )
  for at in stranded..needed by side_by_side {
    // The last group goes back over some of the one before. There are more patterns than that.
    from = min(at, needed - side_by_side)
    cross_together(
      edit segment.bits,
      count,
      first,
      @primes[from..from + side_by_side],
      @inverses[from..from + side_by_side],
    )
  }

  for index in count..count.round_up(64) { segment.bits[index / 8] |= u8(1) << (index % 8) }
  segment
}

simd fn Sieve.starts(self, from: Int, to: Int, first: Int) -> List<u32> {
  simd512.enable()

  (primes, inverses) = (@primes[from..to], @inverses[from..to])
  List.filled_by(to - from, at => start_of(primes[at], inverses[at], first))
}

// The index of a prime's first multiple among the candidates.
inline fn start_of(prime: Prime, inverse: Residue, first: Int) -> u32 {
  tested claim if 0 < first < 1 << 47 { result == first * inverse % prime }

  (modulus, reciprocal) = (F64(prime), 1.0 / F64(prime))
  remainder = lanes.reduce(F64(first), modulus, reciprocal)
  start = lanes.reduce(remainder * F64(inverse), modulus, reciprocal)
  lanes.to_u32(if start < 0.0 { start + modulus } else { start })
}

// For each prime, bytes in which every multiple of it has its bit set. They repeat after that many
// bytes, and go on for a block more.
type Patterns { bytes: List<u8>, places: [u32; pattern_limit] }

const patterns = make_patterns()

fn make_patterns() -> Patterns {
  var made = Patterns { bytes: [], places: [0; pattern_limit] }
  for prime in 3..pattern_limit {
    if not every factor in 2..=prime.isqrt() { prime % factor != 0 } { continue }
    place = made.bytes.size
    made.places[prime] = u32(place)
    made.bytes.grow_by(prime + block_bytes, 0)
    for bit in 0..8 * (prime + block_bytes) by prime {
      made.bytes[place + bit / 8] |= u8(1) << (bit % 8)
    }
  }

  made
}

// Where a prime is in its pattern.
type Cursor { at: Size, end: Size, step: Size, prime: Size }

simd fn copy_patterns(edit bits: Bits, count: Int, primes: [Prime], starts: [u32]) {
  require 0 <= count <= max_candidates, starts.size == primes.size

  simd512.enable()
  var cursors = List.filled_by(primes.size, at => {
    prime = Int(primes[at])
    place = Int(patterns.places[prime])

    // This many bytes in, the pattern has a multiple at the start's bit.
    half = (prime + 1) / 2
    skipped = (prime - starts[at]) * half * half * half % prime
    Cursor { at: place + skipped, end: place + prime, step: block_bytes % prime, prime }
  })

  for block in 0..count.ceil_div(8 * block_bytes) {
    var rows = [[u8(0); 64]; block_bytes / 64]
    for edit cursor in cursors {
      pattern = patterns.bytes[cursor.at..cursor.at + block_bytes]
      for row in 0..rows.size {
        for k in 0..64 { rows[row][k] |= pattern[64 * row + k] }
      }

      // An `if` here would be a branch that can't be predicted.
      next = cursor.at + cursor.step
      cursor.at = next - cursor.prime * Int(next >= cursor.end)
    }

    for row in 0..rows.size {
      for k in 0..64 { bits[block * block_bytes + 64 * row + k] = rows[row][k] }
    }
  }
}

// Every eighth multiple is at the same bit of its byte, so eight strands each keep one mask.
simd fn cross_strands(edit bits: Bits, count: Int, primes: [Prime], starts: [u32]) {
  require 0 <= count <= max_candidates, starts.size == primes.size

  for at, prime in primes {
    (start, step) = (Offset(starts[at]), Offset(prime))
    var byte: Size = 0
    while 8 * byte < count {
      for strand in 0..8 {
        index = start + strand * step
        bits[byte + (index >> 3)] |= u8(1) << (index & 7)
      }

      byte += step
    }
  }
}

type Offset = Int where 0 <= it < strand_limit

// A large prime has only a few multiples, and a loop of its own would end unpredictably. So these
// all take as many steps as the smallest, and each that's past the end marks a spare word.
simd fn cross_together(
  edit bits: Bits,
  count: Int,
  first: Int,
  primes: [Prime],
  inverses: [Residue],
) {
  require 0 <= count <= max_candidates, primes.size == side_by_side, inverses.size == side_by_side

  simd512.enable()
  var indexes = [u32(0); side_by_side]
  var places = [u32(0); side_by_side]
  var masks = [u32(0); side_by_side]
  for k in 0..side_by_side { indexes[k] = start_of(primes[k], inverses[k], first) }
  for _ in 0..u32(count) / primes[0] + 1 {
    for k in 0..side_by_side {
      index = min(indexes[k], u32(count + 32 * k))
      (places[k], masks[k]) = (4 * (index >> 5), u32(1) << Int(index & 31))
      indexes[k] = index + primes[k]
    }

    for k in 0..side_by_side {
      bits.store_le32(Int(places[k]), bits.load_le32(Int(places[k])) | masks[k])
    }
  }
}

type Bit = i32 where 0 <= it < 8

// For each byte, the positions of its clear bits, and then zeros.
const clear_bits = List.filled_by(256, byte => {
  var positions: [Bit; 8] = [0; 8], found = 0
  for bit in 0..8 {
    if (byte >> bit) & 1 == 0 {
      positions[found] = i32(bit)
      found += 1
    }
  }

  positions
})

// Passes on the indexes of the primes, in order. Each batch but the last is full, and none is
// empty.
pub fn Segment.each_batch(self, handle: fn([i32])) {
  words = @count.ceil_div(64)
  var found = [i32(0); batch_size + 64], size = 0, word = 0
  while word < words or size > 0 {
    (word, size) = collect(@bits, word, words, edit found, size)
    handed = min(size, batch_size)
    if handed > 0 { handle(found[..handed]) }
    found.copy_items(handed, 0, size - handed)
    size -= handed
  }
}

// Adds primes to the `kept` in `found`, from a word of 64 bits at a time, until there's a batch.
// Returns the next word and the new size.
simd fn collect(
  bits: Bits,
  first: Int,
  end: Int,
  edit found: [i32; batch_size + 64],
  kept: Int,
) -> (Int, Int) {
  require 0 <= first <= end <= max_candidates / 64, 0 <= kept

  var word = first, size = kept
  while word < end and size < batch_size {
    for place in 0..8 {
      byte = u64(bits[8 * word + place])
      positions = clear_bits[Int(byte)]
      for k in 0..8 {
        found[size + k] = i32(64 * word) + (positions[k] | i32(8 * place))
      }

      size += (byte ^ 255).count_ones()
    }

    word += 1
  }

  (word, size)
}
