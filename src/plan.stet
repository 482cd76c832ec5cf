// Divides a survey's sum into jobs that any core can do, in any order. Each takes a few
// milliseconds at most. The last pace has 95 million of them, so they're numbered and never listed.
import ./bbp
import ./far_primes
import ./fraction { Estimate, Width }
import ./near_primes
import ./pace { Pace }
import ./prime_powers
import ./ratios { Totals }
import ./shares { Class, Rounds, max_rounds }
import ./sieve { Prime, Sieve, max_candidates }
import ./weights

// A head with fewer terms than this is quicker to add one term at a time.
const min_head_terms = 512

const job_terms = 32

// A job has about this many lanes of `max_rounds`, or more lanes if they have fewer rounds.
const job_lanes = 400

// Finishing a lane's share takes about as long as this many rounds.
const finishing_rounds = 32

// A sieve's stride, and the size of prime from which it's the best. A wider one has less to cross
// off, and leaves more primes to `far_primes`, but divides them among more progressions.
table Wheel | stride: Int | from: Int {
  narrow    | 4           | 0
  middling  | 420         | 1 << 22
  wide      | 4620        | 1 << 30
}

fn wheel_for(high: Int) -> Wheel {
  Wheel.all.last_where(wheel => high >= wheel.from) else panic("the first is from 0")
}

// For each class, the remainders modulo the stride that a prime can have.
type Progressions { sieve: Sieve, remainders: List<List<u16>> }

fn Progressions.new(wheel: Wheel, primes: [Prime]) -> Progressions {
  next = Wheel.all.first_where(other => other.from > wheel.from)
  needed =
    primes.partition_point(prime => not (next is some(wider) and Int(prime) * prime > wider.from))
  remainders = Class.all.map(
    class => List
      .filled_by(wheel.stride / 4, at => u16(4 * at + class.remainder))
      .filter(remainder => Int(remainder).gcd(wheel.stride) == 1)
  )
  Progressions { sieve: Sieve(wheel.stride, primes[..needed]), remainders }
}

type Kind = terms | powers | small(Class) | near(Class) | far(Class, denominator: Int)

// The terms or moduli from `low` to before `high`. There's a job for each of its equal spans, in
// each progression, and for each piece of its rounds.
type Zone {
  kind: Kind,
  low: Int,
  high: Int,
  spans: Int = 1,
  progressions: Int = 1,
  pieces: Int = 1,
}

fn Zone.job_count(self) -> Int { @spans * @progressions * @pieces }

fn Zone.span_start(self, span: Int) -> Int { @low + Int(i128(@high - @low) * span / @spans) }

pub type Plan {
  pub readonly pace: Pace,
  pub readonly width: Width,
  head_terms: Int,
  // The odd primes up to the square root of the largest denominator.
  primes: List<Prime>,
  // One for each wheel that's used.
  wheels: List<Progressions>,
  zones: List<Zone> = [],
}

pub fn Plan.new(pace: Pace, width: Width) -> Plan {
  claim result.pace == pace and result.width == width

  head_terms = if pace > min_head_terms { pace - 1 } else { 0 }
  limit = 8 * head_terms
  primes = sieve.odd_primes(limit.isqrt())
  wheels = Wheel.all.filter(wheel => limit >= wheel.from).map(wheel => Progressions(wheel, primes))
  var plan = Plan { pace, width, head_terms, primes, wheels }
  if head_terms > 0 { plan.add_head() }
  end = bbp.term_count(pace, width)
  plan.zones.push(Zone {
    kind: :terms,
    low: head_terms,
    high: end,
    spans: (end - head_terms).ceil_div(job_terms),
  })

  plan
}

// Every odd prime, and every power of one, that's below the largest denominator is in one zone.
fn Plan.add_head(edit self) {
  limit = 8 * @head_terms
  first_large = limit.isqrt() + 1
  for class in Class.all {
    // A prime from here on has no cofactor.
    var end = limit.ceil_div(class.summands()[0].cofactor(0))
    if limit <= far_primes.max_prime {
      end = @add_far(class, wheel_for(end).stride / 4, end)
      end = @add_far(class, weights.widest_denominator(class), end)
    }

    @add_octaves(:near(class), first_large, end)
    @add_octaves(:small(class), 3, first_large)
  }

  @add_octaves(:powers, 9, limit)
}

// Adds the primes below `high` that this denominator can weigh, and returns where they begin.
fn Plan.add_far(edit self, class: Class, denominator: Int, high: Int) -> Int {
  low = (8 * @head_terms).ceil_div(weights.cofactor_limit(class, denominator))
  @zones.push(Zone {
    kind: :far(class, denominator),
    low,
    high,
    spans: (high - low).ceil_div(wheel_for(high).stride * max_candidates),
    progressions: @remainders(class, high).size,
  })

  low
}

// Within an octave, the moduli have about as many rounds as each other.
fn Plan.add_octaves(edit self, kind: Kind, first: Int, end: Int) {
  var low = first
  while low < end {
    high = min(2 * low, end)
    rounds = min(@head_terms / low + 1, high)
    var zone = Zone { kind, low, high, pieces: rounds.ceil_div(max_rounds) }

    // About one in this many numbers is a prime.
    gap = 1 + 2 * low.bit_width() / 3
    if kind is :near(class) {
      zone.progressions = @remainders(class, high).size
      lanes = job_lanes * max_rounds / min(rounds + finishing_rounds, max_rounds)
      span = min(2 * zone.progressions * gap * lanes, wheel_for(high).stride * max_candidates)
      zone.spans = (high - low).ceil_div(span)
    } else {
      // A job of powers has fewer lanes, since each takes more time and memory.
      numbers = if kind is :powers { 16 * low.isqrt() } else { high - low }
      zone.spans = numbers / gap / job_lanes + 1
    }

    @zones.push(zone)
    low = high
  }
}

fn Plan.remainders(self, class: Class, high: Int) -> [u16] {
  @wheels[Int(wheel_for(high))].remainders[Int(class)]
}

pub fn Plan.job_count(self) -> Size { @zones.sum(zone => zone.job_count()) }

// A job's terms or moduli are those from `low` to before `high`, in one of its zone's progressions.
type Job { zone: Zone, low: Int, high: Int, progression: Int, rounds: Rounds }

fn Plan.job(self, number: Size) -> Job {
  var rest = number
  for zone in @zones {
    if rest < zone.job_count() {
      (span, piece) = (rest / zone.progressions % zone.spans, rest / zone.progressions / zone.spans)
      return Job {
        zone,
        low: zone.span_start(span),
        high: zone.span_start(span + 1),
        progression: rest % zone.progressions,
        rounds: Rounds { first: piece * max_rounds, end: (piece + 1) * max_rounds },
      }
    }

    rest -= zone.job_count()
  }

  panic("there's no job {number}")
}

// One job's part of the sum.
pub fn Plan.run(self, number: Size) -> Estimate {
  job = @job(number)
  var totals = Totals(@width)
  match job.zone.kind {
    :terms => return bbp.estimate(@pace, @width, job.low, job.high)
    :powers => {
      powers = prime_powers.between(@primes, job.low, job.high)
      prime_powers.add_shares(edit totals, @head_terms, powers, job.rounds)
    }
    :small(class) =>
      near_primes.add_small_shares(edit totals, @head_terms, @small_primes(job, class), job.rounds)
    :near(class) => @with_segment(job, class, segment => segment.each_batch(indexes => {
      near_primes.add_shares(
        edit totals,
        @head_terms,
        segment.first,
        segment.stride,
        indexes,
        job.rounds,
      )
    }))
    :far(class, denominator) => @with_segment(
      job,
      class,
      segment => far_primes.add_shares(edit totals, @head_terms, segment, denominator),
    )
  }

  totals.estimate()
}

fn Plan.small_primes(self, job: Job, class: Class) -> List<Prime> {
  first = @primes.partition_point(prime => prime < job.low)
  end = @primes.partition_point(prime => prime < job.high)
  @primes[first..end].filter(prime => shares.class_of(prime) == class)
}

// Sieves the job's candidates, if it has any.
fn Plan.with_segment(self, job: Job, class: Class, handle: fn(sieve.Segment)) {
  wheel = wheel_for(job.zone.high)
  first =
    job.low + (@remainders(class, job.zone.high)[job.progression] - job.low).floor_mod(wheel.stride)
  if first < job.high {
    handle(@wheels[Int(wheel)].sieve.segment(first, (job.high - first).ceil_div(wheel.stride)))
  }
}
