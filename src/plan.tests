import random
import ./known
import ./lanes
import ./pace { last_pace }

fn sum_of_jobs(plan: Plan) -> Estimate {
  var sum = fraction.nothing(plan.width)
  for number in 0..plan.job_count() { sum = sum.plus(plan.run(number)) }
  sum
}

fn agrees_with_plain_sum(pace: Pace, width: Width) -> Bool {
  found = sum_of_jobs(Plan(pace, width))
  plain = bbp.estimate(pace, width, 0, bbp.term_count(pace, width))
  known.is_near(found.value, plain.value, found.tolerance + plain.tolerance)
}

test "the last pace's denominators are small enough to be exact" {
  expect 8 * last_pace <= lanes.max_modulus
}

test "the jobs add up to the plain sum, where the head is first split into shares" {
  for pace in min_head_terms - 1..min_head_terms + 20 { expect agrees_with_plain_sum(pace, 4) }
}

test "the jobs add up to the plain sum, anywhere near and at any width" (seed: u64) {
  var rng = random.new(seed)
  expect agrees_with_plain_sum(rng.below(4000), 2 + rng.below(20))
}

// The zones that this number is in. For a prime, that's those of its class.
fn Plan.zones_of(self, number: Int, is_prime: Bool) -> List<Zone> {
  @zones.filter(
    zone => zone.low <= number < zone.high and match zone.kind {
      :terms => false
      :powers => not is_prime
      :small(class) | :near(class) | :far(class, _) => is_prime and class == shares.class_of(number)
    }
  )
}

test "at every scale, each modulus is in one zone, whose jobs have all of its rounds" {
  pace =
    each(1000, 524_289, 600_001, 134_217_729, 300_000_000, (1 << 37) + 1, (1 << 37) + 2, last_pace)
  plan = Plan(pace, 2)
  limit = 8 * (pace - 1)
  for edge in plan.zones
      .filter(zone => zone.kind is not :terms)
      .flat_map(zone => [zone.low, zone.high]) {
    for odd in max((edge - 6) | 1, 9)..min(edge + 6, limit) by 2 {
      has_cofactor = odd % 4 == 1 or 2 * odd < limit
      expect plan.zones_of(odd, is_prime: true).size == Int(has_cofactor)
      expect plan.zones_of(odd, is_prime: false).size == 1
      for zone in plan.zones_of(odd, is_prime: true) + plan.zones_of(odd, is_prime: false) {
        expect zone.pieces * max_rounds >= min(odd, limit.ceil_div(8 * odd))
      }
    }
  }

  for zone in plan.zones {
    expect zone.spans == 0
      or (zone.span_start(0), zone.span_start(zone.spans)) == (zone.low, zone.high)
    if zone.kind is :near(_) | :far(_, _) {
      expect zone.high - zone.low <= zone.spans * wheel_for(zone.high).stride * max_candidates
    }
  }
}
