import random
import ./lanes
import ./pace { last_pace }
import ./plain_shares
import ./reference

fn sum_of_jobs(plan: Plan) -> Estimate {
  var sum = fraction.nothing(plan.width)
  for number in 0..plan.job_count() { sum = sum.plus(plan.run(number)) }
  sum
}

// Two more words hold all of a sum's rounding. With those the jobs have to give every bit of the
// plain sum, and without them they're allowed only their own error bound.
fn agrees_with_plain_sum(pace: Pace, width: Width) -> Bool {
  wide = bbp.sum_terms(pace, width + 2, 0, bbp.term_count(pace, width + 2))
  plain = fraction.Fraction { words: wide.words[..width] }
  found = sum_of_jobs(Plan(pace, width))
  sum_of_jobs(Plan(pace, width + 2)).value.words[..width] == plain.words
    and reference.is_near(found.value, plain, found.tolerance)
}

test "the last pace's denominators are small enough to be exact" {
  expect 8 * last_pace <= lanes.max_modulus
}

test "the jobs add up to the plain sum, where the head is first split into shares" {
  for pace in min_head_terms - 1..min_head_terms + 20 { expect agrees_with_plain_sum(pace, 4) }
}

test "the jobs add up to the plain sum, anywhere near and at any width" (seed: u64) {
  var rng = random.new(seed)
  expect agrees_with_plain_sum(rng.below(4000), 2 + rng.below(20))
}

// The zones that this number is in. For a prime, that's those of its class.
fn Plan.zones_of(self, number: Int, is_prime: Bool) -> List<Zone> {
  @zones.filter(
    zone => zone.low <= number < zone.high and match zone.kind {
      :terms => false
      :powers => not is_prime
      :small(class) | :near(class) | :far(class, _) => is_prime and class == shares.class_of(number)
    }
  )
}

test "at every scale, each modulus is in one zone, whose jobs have all of its rounds" {
  pace =
    each(1000, 524_289, 600_001, 134_217_729, 300_000_000, (1 << 37) + 1, (1 << 37) + 2, last_pace)
  plan = Plan(pace, 2)
  limit = 8 * (pace - 1)
  for edge in plan.zones
      .filter(zone => zone.kind is not :terms)
      .flat_map(zone => [zone.low, zone.high]) {
    for odd in max((edge - 6) | 1, 9)..min(edge + 6, limit) by 2 {
      has_cofactor = odd % 4 == 1 or 2 * odd < limit
      expect plan.zones_of(odd, is_prime: true).size == Int(has_cofactor)
      expect plan.zones_of(odd, is_prime: false).size == 1
      for zone in plan.zones_of(odd, is_prime: true) + plan.zones_of(odd, is_prime: false) {
        expect zone.pieces * max_rounds >= min(odd, limit.ceil_div(8 * odd))
      }
    }
  }

  for zone in plan.zones {
    expect zone.spans == 0
      or (zone.span_start(0), zone.span_start(zone.spans)) == (zone.low, zone.high)
    if zone.kind is :near(_) | :far(_, _) {
      expect zone.high - zone.low <= zone.spans * wheel_for(zone.high).stride * max_candidates
    }
  }
}

// Each prime and modulus that `Job.has` says is the job's, found without the sieve.
fn Plan.moduli_of(self, job: Job) -> List<(Int, Int)> {
  var found = List<(Int, Int)>()
  (stride, remainder) = match job.zone.kind {
    :terms | :powers => return powers_between(job.low, job.high)
    :small(class) => (4, class.remainder)
    :near(class) | :far(class, _) => (
      wheel_for(job.zone.high).stride,
      Int(remainders_in(@wheels, class, job.zone.high)[job.progression]),
    )
  }

  for number in job.low / stride * stride + remainder..job.high by stride {
    if number >= job.low and reference.is_prime(number) { found.push((number, number)) }
  }

  found
}

fn powers_between(low: Int, high: Int) -> List<(Int, Int)> {
  var found = List<(Int, Int)>()
  for exponent in 2..40 {
    var base = max((F64(low).pow(1.0 / F64(exponent)).to_int() else 0) - 1, 3)
    while base.checked_pow(exponent) is some(power) and power < high {
      if power >= low and reference.is_prime(base) { found.push((base, power)) }
      base += 1
    }
  }

  found
}

// The numerators that a job rounds for one modulus. It rounds the whole periods apart from the
// rest, and for a power, each of the four parts too.
fn numerators_of(job: Job, terms: Int, prime: Int, modulus: Int) -> List<Int> {
  match job.zone.kind {
    :far(_, _) => [plain_shares.share(terms, prime, prime)]
    :powers => bbp.Part.all.flat_map(part => {
      var first = modulus
      while first % part.stride != part.offset { first += modulus }
      periods = max(terms - first / part.stride, 0).ceil_div(modulus) / modulus
      copy plain_shares.by_periods(terms, prime, modulus, [part], job.rounds, periods)[..]
    })
    else => {
      periods = (8 * terms).ceil_div(prime) / (8 * prime)
      copy plain_shares.by_periods(terms, prime, prime, bbp.Part.all, job.rounds, periods)[..]
    }
  }
}

// Returns how many moduli the job has.
fn Plan.check_to_the_last_bit(self, job: Job) -> Int {
  moduli = @moduli_of(job)
  fractions = moduli.flat_map(
    ((prime, modulus)) => numerators_of(job, @head_terms, prime, modulus)
      .map(numerator => (numerator, modulus))
  )
  found = @run_job(job)
  expect reference.is_rounded_sum_of(found.value, fractions)
  expect found.tolerance >= fractions.count(((numerator, _)) => numerator != 0)
  moduli.size
}

test "each job's sum is its plain shares to the last bit, and its bound counts them all" {
  plan = Plan(each(min_head_terms + 1, 4000, 40_021), each(2, 17))
  for number in 0..plan.job_count() {
    job = plan.job(number)
    if job.zone.kind is not :terms { _ = plan.check_to_the_last_bit(job) }
    expect plan.run(number) == plan.run_job(job)
  }
}

// A job's lowest or highest few moduli, since the model is far slower than the lanes.
fn Plan.end_of(self, job: Job, is_low: Bool) -> Job {
  wanted = if job.low > @head_terms / 8 { 100 } else { 1 }
  var length = 1
  loop {
    end = if is_low {
      Job { ..job, high: min(job.low + length, job.high) }
    } else {
      Job { ..job, low: max(job.high - length, job.low) }
    }

    if length >= job.high - job.low or @moduli_of(end).size >= wanted { return end }
    length *= 2
  }
}

test "so are both ends of every zone, up to the last pace" {
  set_time_limit(240s)
  plan = Plan(each(10_000_000, (1 << 37) + 1, (1 << 37) + 2, last_pace), 3)
  var compared = 0
  for zone in plan.zones.filter(zone => zone.kind is not :terms) {
    compared += plan.check_to_the_last_bit(plan.end_of(zone.job(0), is_low: true))
    compared += plan.check_to_the_last_bit(
      plan.end_of(
        zone.job(zone.spans * zone.progressions * (zone.pieces / 3 + 1) - 1),
        is_low: false,
      )
    )

    // Only a zone's lowest or highest moduli reach its last rounds.
    last_piece = zone.spans * zone.progressions * (zone.pieces - 1)
    if last_piece > 0 {
      _ = plan.check_to_the_last_bit(plan.end_of(zone.job(last_piece), is_low: true))
      _ = plan.check_to_the_last_bit(plan.end_of(zone.job(zone.job_count() - 1), is_low: false))
    }
  }

  expect compared > 2 * plan.zones.size
}

test "so are whole jobs of the largest primes and powers, where no prime is far" {
  set_time_limit(240s)
  pace = each((1 << 37) + 2, last_pace)
  plan = Plan(pace, 3)
  for (number, is_prime) in [(8 * pace - 11, true), (4 * pace - 5, true), (8 * pace - 11, false)] {
    zone = plan.zones_of(number, is_prime)[0]

    // Powers are so sparse here that most of their jobs have none.
    var job = zone.job_count(), compared = 0
    while compared < 10 {
      job -= 1
      compared += plan.check_to_the_last_bit(zone.job(job))
    }
  }
}
