// Divides a survey's sum into jobs that any core can do, in any order. Each takes a few
// milliseconds at most. The last pace has 95 million of them, so they're numbered and never listed.
import ./bbp
import ./far_primes
import ./fraction { Estimate, Width }
import ./modular
import ./near_primes
import ./pace { Pace }
import ./prime_powers
import ./ratios { Totals }
import ./shares { Class, Rounds, max_rounds }
import ./sieve { Prime, Sieve, max_candidates }
import ./weights

part coverage, proofs/plan

// A head with fewer terms than this is quicker to add one term at a time.
const min_head_terms = 512

const job_terms = 32

// A job has about this many lanes of `max_rounds`, or more lanes if they have fewer rounds.
const job_lanes = 400

// Finishing a lane's share takes about as long as this many rounds.
const finishing_rounds = 32

// A sieve's stride, and the size of prime from which it's the best. A wider one has less to cross
// off, and leaves more primes to `far_primes`, but divides them among more progressions.
table Wheel | stride: Int | from: Int {
  narrow    | 4           | 0
  middling  | 420         | 1 << 22
  wide      | 4620        | 1 << 30
}

fn wheel_for(high: Int) -> Wheel {
  claim result == wheel_at(high)

  Wheel.all.last_where(wheel => high >= wheel.from) else panic("the first is from 0")
}

fn Wheel.remainders(self, class: Class) -> List<u16> {
  claim are_remainders(result, @stride, class)

  var found = List<u16>()
  for at in 0..@stride / 4 {
    invariant is_rising(found) and every kept in found { kept < 4 * at }
    invariant every number in 0..4 * at {
      if number % 4 == class.remainder and is_coprime(number, @stride) { found.has(u16(number)) }
    }

    remainder = 4 * at + class.remainder
    if remainder.gcd(@stride) == 1 { found.push(u16(remainder)) }
  }

  found
}

// For each class, the remainders modulo the stride that a prime can have.
type Progressions { sieve: Sieve, remainders: List<List<u16>> }

fn Progressions.new(wheel: Wheel, primes: [Prime]) -> Progressions {
  claim result.suits(wheel)

  next = Wheel.all.first_where(other => other.from > wheel.from)
  needed =
    primes.partition_point(prime => not (next is some(wider) and Int(prime) * prime > wider.from))
  remainders = Class.all.map(class => wheel.remainders(class))
  Progressions { sieve: Sieve(wheel.stride, primes[..needed]), remainders }
}

type Kind = terms | powers | small(Class) | near(Class) | far(Class, denominator: Int)

// The terms or moduli from `low` to before `high`. There's a job for each of its equal spans, in
// each progression, and for each piece of its rounds.
type Zone {
  kind: Kind,
  low: Int,
  high: Int,
  spans: Int = 1,
  progressions: Int = 1,
  pieces: Int = 1,
} where 0 <= low <= high and spans >= Int(low < high) and progressions > 0 and pieces > 0

fn Zone.job_count(self) -> Int {
  claim result == @jobs()

  @spans * @progressions * @pieces
}

fn Zone.span_start(self, span: Int) -> Int {
  claim result == @edge(span)

  @low + Int(i128(@high - @low) * span / @spans)
}

pub type Plan {
  pub readonly pace: Pace,
  pub readonly width: Width,
  head_terms: Int,
  // The odd primes up to the square root of the largest denominator.
  primes: List<Prime>,
  // One for each wheel that's used.
  wheels: List<Progressions>,
  zones: List<Zone>,
}
  // Each term, prime and power that the series has is in one zone, and nothing else is in any.
  claim every item: Item {
    zones_with(@zones, item) == Int(item.is_in_series(@head_terms, @pace - 1 + 8 * @width))
  }
  claim @head_terms == 0 or @head_terms == @pace - 1
  claim are_wheels(@wheels) and every zone in @zones { zone.is_complete(@head_terms, @wheels) }

// The zones of a plan, while they're being laid out.
type Draft { head_terms: Int, wheels: List<Progressions>, zones: List<Zone> = [] }
  claim every zone in @zones { zone.is_complete(@head_terms, @wheels) }

pub fn Plan.new(pace: Pace, width: Width) -> Plan {
  claim result.pace == pace and result.width == width

  head_terms = if pace > min_head_terms { pace - 1 } else { 0 }
  limit = 8 * head_terms
  primes = sieve.odd_primes(limit.isqrt())
  var wheels = List<Progressions>()
  for at in 0..Int(wheel_for(limit)) + 1 {
    invariant wheels.size == at and are_wheels(wheels)

    wheels.push(Progressions(Wheel.all[at], primes))
  }

  var draft = Draft { head_terms, wheels }
  if head_terms > 0 { draft.add_head() }
  end = bbp.term_count(pace, width)
  var zones = take draft.zones
  zones.push(Zone {
    kind: :terms,
    low: head_terms,
    high: end,
    spans: (end - head_terms).ceil_div(job_terms),
  })

  Plan { pace, width, head_terms, primes, wheels: take draft.wheels, zones }
}

// Every odd prime, and every power of one, that's below the largest denominator is in one zone.
fn Draft.add_head(edit self) {
  require @head_terms >= min_head_terms
  claim @head_terms == old @head_terms and identical(@wheels, old @wheels)
  claim every item: Item {
    zones_with(@zones, item)
      == zones_with(old @zones, item) + Int(item.is_in_series(@head_terms, @head_terms))
  }

  @add_primes(:one)
  @add_primes(:three)
  @add_octaves(:powers, 9, 8 * @head_terms)
}

fn Draft.add_primes(edit self, class: Class) {
  require @head_terms >= min_head_terms
  claim @head_terms == old @head_terms and identical(@wheels, old @wheels)
  claim every item: Item {
    zones_with(@zones, item)
      == zones_with(old @zones, item)
        + Int(item.is_of(:near(class)) and item.is_in_series(@head_terms, @head_terms))
  }

  limit = 8 * @head_terms
  first_large = limit.isqrt() + 1

  // A prime from here on has no cofactor.
  var end = limit.ceil_div(class.summands()[0].cofactor(0))
  if limit <= far_primes.max_prime {
    end = @add_far(class, wheel_for(end).stride / 4, end)
    end = @add_far(class, weights.widest_denominator(class), end)
  }

  @add_octaves(:near(class), first_large, end)
  @add_octaves(:small(class), 3, first_large)
}

// Adds the primes below `high` that this denominator can weigh, and returns where they begin.
fn Draft.add_far(edit self, class: Class, denominator: Int, high: Int) -> Int {
  require @head_terms >= min_head_terms
  claim @head_terms == old @head_terms and identical(@wheels, old @wheels)
  claim result <= high and adds_range(old @zones, @zones, :near(class), result, high)

  low = (8 * @head_terms).ceil_div(weights.cofactor_limit(class, denominator))
  root = (8 * @head_terms).isqrt()
  if low <= root { panic("a far prime would be one of its own cofactors") }
  proof above_the_root_is_large(low, root, @head_terms)
  @zones.push(Zone {
    kind: :far(class, denominator),
    low,
    high,
    spans: (high - low).ceil_div(wheel_for(high).stride * max_candidates),
    progressions: remainders_in(@wheels, class, high).size,
  })

  low
}

// Within an octave, the moduli have about as many rounds as each other.
fn Draft.add_octaves(edit self, kind: Kind, first: Int, end: Int) {
  require @head_terms >= min_head_terms, 0 < first <= end
  proved require kind is :powers | :small(_) or (kind is :near(_) and is_large(first, @head_terms))
  claim @head_terms == old @head_terms and identical(@wheels, old @wheels)
  claim adds_range(old @zones, @zones, kind, first, end)

  var low = first
  while low < end {
    invariant first <= low <= end and adds_range(old @zones, @zones, kind, first, low)
    invariant every zone in @zones { zone.is_complete(@head_terms, @wheels) }

    high = min(2 * low, end)
    rounds = min(@head_terms / low + 1, high)
    var zone = Zone { kind, low, high, pieces: rounds.ceil_div(max_rounds) }

    // About one in this many numbers is a prime.
    gap = 1 + 2 * low.bit_width() / 3
    if kind is :near(class) {
      zone.progressions = remainders_in(@wheels, class, high).size
      lanes = job_lanes * max_rounds / min(rounds + finishing_rounds, max_rounds)
      span = min(2 * zone.progressions * gap * lanes, wheel_for(high).stride * max_candidates)
      zone.spans = (high - low).ceil_div(span)
    } else {
      // A job of powers has fewer lanes, since each takes more time and memory.
      numbers = if kind is :powers { 16 * low.isqrt() } else { high - low }
      zone.spans = numbers / gap / job_lanes + 1
    }

    @zones.push(zone)
    low = high
  }
}

fn remainders_in(wheels: [Progressions], class: Class, high: Int) -> [u16] {
  claim has_wheel(wheels, high) and result == remainders_for(wheels, class, high)

  wheels[Int(wheel_for(high))].remainders[Int(class)]
}

pub fn Plan.job_count(self) -> Size {
  claim result == jobs_before(@zones, @zones.size)

  var count = 0
  for zone in @zones { count += zone.job_count() }

  count
}

// A job's terms or moduli are those from `low` to before `high`, in one of its zone's progressions.
type Job { zone: Zone, low: Int, high: Int, progression: Int, rounds: Rounds }

fn Zone.job(self, number: Size) -> Job {
  claim result.zone == self and result.is_number(number)

  (span, piece) = (number / @progressions % @spans, number / @progressions / @spans)
  Job {
    zone: self,
    low: @span_start(span),
    high: @span_start(span + 1),
    progression: number % @progressions,
    rounds: Rounds { first: piece * max_rounds, end: (piece + 1) * max_rounds },
  }
}

fn Plan.job(self, number: Size) -> Job {
  // A job has just the items that it owns, so none is in two. `each_item_has_a_job` is the rest.
  claim every item: Item {
    if item.is_real(@head_terms) {
      result.has(item, @wheels) == (@needs(item) and number == @owner(item))
    }
  }

  var rest = number
  for at, zone in @zones {
    if rest < zone.job_count() {
      job = zone.job(rest)
      prove every item: Item {
        if item.is_real(@head_terms) {
          job.has(item, @wheels) == (@needs(item) and number == @owner(item))
        }
      } by {
        job_has_its_own(self, at, rest, job, item)
      }

      return job
    }

    rest -= zone.job_count()
  }

  panic("there's no job {number}")
}

// One job's part of the sum.
pub fn Plan.run(self, number: Size) -> Estimate { @run_job(@job(number)) }

fn Plan.run_job(self, job: Job) -> Estimate {
  // A job hands on its sum with the whole of its error bound.
  claim if job.zone.kind is :terms {
    any bbp.estimate(pace, width, first, end) returned found {
      (pace, width, first, end) == (@pace, @width, job.low, job.high) and result == found
    }
  } else {
    last Totals.estimate returned found and result == found
  }

  var totals = Totals(@width)
  match job.zone.kind {
    :terms => return bbp.estimate(@pace, @width, job.low, job.high)
    :powers => {
      powers = prime_powers.between(@primes, job.low, job.high)
      prime_powers.add_shares(edit totals, @head_terms, powers, job.rounds)
    }
    :small(class) =>
      near_primes.add_small_shares(edit totals, @head_terms, @small_primes(job, class), job.rounds)
    :near(class) => @with_segment(job, class, segment => segment.each_batch(indexes => {
      near_primes.add_shares(
        edit totals,
        @head_terms,
        segment.first,
        segment.stride,
        indexes,
        job.rounds,
      )
    }))
    :far(class, denominator) => @with_segment(
      job,
      class,
      segment => far_primes.add_shares(edit totals, @head_terms, segment, denominator),
    )
  }

  totals.estimate()
}

fn Plan.small_primes(self, job: Job, class: Class) -> List<Prime> {
  first = @primes.partition_point(prime => prime < job.low)
  end = @primes.partition_point(prime => prime < job.high)
  @primes[first..end].filter(prime => shares.class_of(prime) == class)
}

// Sieves the job's candidates, if it has any.
fn Plan.with_segment(self, job: Job, class: Class, handle: fn(sieve.Segment)) {
  spec stride = wheel_at(job.zone.high).stride
  claim before Sieve.segment(used, start, count) {
    used.stride == stride
      and remainders_for(@wheels, class, job.zone.high).get(job.progression) is some(remainder)
      and (start - remainder).floor_mod(stride) == 0
      and start - stride < job.low <= start
      and start + (count - 1) * stride < job.high <= start + count * stride
  }

  // The sieve is skipped only if the job has no candidate.
  claim Sieve.segment called or every number in job.low..job.high {
    remainders_for(@wheels, class, job.zone.high).get(job.progression) is some(remainder)
      and (number - remainder).floor_mod(stride) != 0
  }

  wheel = wheel_for(job.zone.high)
  first = job.low
    + (remainders_in(@wheels, class, job.zone.high)[job.progression] - job.low).floor_mod(
      wheel.stride
    )
  if first < job.high {
    handle(@wheels[Int(wheel)].sieve.segment(first, (job.high - first).ceil_div(wheel.stride)))
  }
}
