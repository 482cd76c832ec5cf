// A plain sieve, which is proved, for the claim on the fast one. The program never runs it.
part of sieve

// For each candidate, whether one of the primes up to the last one's square root divides it.
fn Sieve.plain_marks(self, first: Int, count: Int) -> List<Bool> {
  require 0 < count <= max_candidates, 0 < first < 1 << 47
  claim result.size == count
  claim every index in 0..count {
    result[index] == @divides(first + index * @stride, first + (count - 1) * @stride, @primes.size)
  }

  last = first + (count - 1) * @stride
  var marks = List.filled(count, false)
  for at, prime in @primes {
    if Int(prime) * prime <= last {
      mark_multiples(edit marks, first, @stride, prime, @inverses[at])
    }
  }

  marks
}

fn mark_multiples(edit marks: [Bool], first: Int, stride: Int, prime: Int, inverse: Int) {
  require first >= 0, stride > 0, prime > 0, inverse >= 0
  proved require (inverse * stride + 1) % prime == 0
  claim every index in 0..marks.size {
    marks[index] == ((old marks)[index] or (first + index * stride) % prime == 0)
  }

  start = modular.multiply(first, inverse, prime)
  var turn = 0
  while turn * prime + start < marks.size {
    invariant every index in 0..marks.size {
      marks[index] == ((old marks)[index] or (index % prime == start and index / prime < turn))
    }

    marks[turn * prime + start] = true
    turn += 1
  }
}

fn Segment.marks(self) -> List<Bool> {
  List.filled_by(@count, index => (@bits[index / 8] >> (index % 8)) & 1 == 1)
}

// Whether one of the first `count` primes divides the number, and has a square of at most `last`.
spec fn Sieve.divides(self, number: Int, last: Int, count: Int) -> Bool {
  if not 0 < count <= @primes.size { return false }
  prime = Int(@primes[count - 1])
  (number % prime == 0 and prime * prime <= last) or @divides(number, last, count - 1)
}

// As `Sieve.new` asks of its callers. Only those that have patterns need to be prime for this.
spec fn Sieve.has_primes_in_order(self) -> Bool {
  @primes.is_sorted() and every prime in @primes {
    prime >= pattern_limit or every factor in 2..Int(prime) { Int(prime) % factor != 0 }
  }
}
