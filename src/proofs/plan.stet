// Why each item has one job: it's in one zone, and there in one span, progression and piece.
part of plan

spec fn adds_range(was: [Zone], now: [Zone], kind: Kind, low: Int, high: Int) -> Bool {
  every item: Item {
    zones_with(now, item)
      == zones_with(was, item) + Int(item.is_of(kind) and low <= item.number < high)
  }
}

spec fn is_coprime(a: Int, b: Int) -> Bool {
  every factor in 2..b + 1 { a % factor != 0 or b % factor != 0 }
}

spec fn is_rising(numbers: [u16]) -> Bool {
  every later in 0..numbers.size {
    every earlier in 0..later { numbers[earlier] < numbers[later] }
  }
}

spec fn are_remainders(remainders: [u16], stride: Int, class: Class) -> Bool {
  is_rising(remainders) and every number: u16 {
    if number < stride and number % 4 == class.remainder and is_coprime(number, stride) {
      remainders.has(number)
    }
  }
}

spec fn Progressions.suits(self, wheel: Wheel) -> Bool {
  @sieve.stride == wheel.stride
    and @remainders.size == 2
    and are_remainders(@remainders[0], wheel.stride, :one)
    and are_remainders(@remainders[1], wheel.stride, :three)
}

spec fn are_wheels(wheels: [Progressions]) -> Bool {
  wheels.size <= Wheel.all.size
    and every at, progressions in wheels { progressions.suits(Wheel.all[at]) }
}

// Such a prime isn't one of its own cofactors, or a factor of a stride.
spec fn is_large(number: Int, head_terms: Int) -> Bool {
  number > 64 and number * number > 8 * head_terms
}

// Whether the zone has a progression for each of its primes, and a piece for each of their rounds.
spec fn Zone.is_complete(self, head_terms: Int, wheels: [Progressions]) -> Bool {
  (if @takes_all_rounds() {
    @pieces == 1
  } else {
    @low > 0 and @pieces * max_rounds >= min(head_terms / @low + 1, @high)
  })
    and match @kind {
      :near(class) | :far(class, _) => is_large(@low, head_terms)
        and has_wheel(wheels, @high)
        and @progressions == remainders_for(wheels, class, @high).size
      else => @progressions == 1
    }
}

spec fn Zone.jobs(self) -> Int {
  claim result >= 0

  @spans * @progressions * @pieces
}

spec fn jobs_before(zones: [Zone], count: Int) -> Int {
  claim result >= 0

  if 0 < count <= zones.size { jobs_before(zones, count - 1) + zones[count - 1].jobs() } else { 0 }
}

spec fn Zone.edge(self, span: Int) -> Int {
  if @spans > 0 { @low + (@high - @low) * span / @spans } else { @low }
}

// Whether this is the job that has that number within its zone.
spec fn Job.is_number(self, number: Int) -> Bool {
  row = number / @zone.progressions
  @zone.spans > 0
    and @progression == number % @zone.progressions
    and @low == @zone.edge(row % @zone.spans)
    and @high == @zone.edge(row % @zone.spans + 1)
    and @rounds.first == row / @zone.spans * max_rounds
    and @rounds.end == @rounds.first + max_rounds
}

spec fn Zone.span_of(self, number: Int) -> Int {
  if @low < @high { ((number - @low + 1) * @spans - 1) / (@high - @low) } else { 0 }
}

spec fn Zone.piece_of(self, item: Item) -> Int {
  if @takes_all_rounds() { 0 } else { item.round / max_rounds }
}

spec fn Zone.progression_of(self, number: Int, wheels: [Progressions]) -> Int {
  match @kind {
    :near(class) | :far(class, _) => remainders_for(wheels, class, @high)
        .find_where(remainder => remainder == number % wheel_at(@high).stride)
      else -1
    else => 0
  }
}

spec fn Zone.owner(self, item: Item, wheels: [Progressions]) -> Int {
  (@piece_of(item) * @spans + @span_of(item.number)) * @progressions
    + @progression_of(item.number, wheels)
}

// The number of the job that has this item.
spec fn Plan.owner(self, item: Item) -> Int {
  at = @zones.find_where(zone => zone.has(item)) else return -1
  jobs_before(@zones, at) + @zones[at].owner(item, @wheels)
}

proof fn jobs_before_grows(zones: [Zone], fewer: Int, more: Int) {
  require 0 <= fewer <= more <= zones.size
  decreases more
  claim jobs_before(zones, fewer) <= jobs_before(zones, more)

  if fewer < more { jobs_before_grows(zones, fewer, more - 1) }
}

proof fn above_the_root_is_large(number: Int, root: Int, head_terms: Int) {
  require head_terms >= min_head_terms, 0 <= root < number, 8 * head_terms < (root + 1) * (root + 1)
  claim is_large(number, head_terms)
}

proof fn spans_tile(zone: Zone, span: Int, number: Int) {
  require 0 <= span < zone.spans
  claim (zone.edge(span) <= number < zone.edge(span + 1))
    == (zone.low <= number < zone.high and span == zone.span_of(number))
}

proof fn large_primes_miss_the_stride(prime: Int, wheel: Wheel) {
  require is_odd_prime(prime), prime > 64
  claim is_coprime(prime % wheel.stride, wheel.stride)

  stride = wheel.stride
  prove prime % 3 != 0 and prime % 5 != 0 and prime % 7 != 0 and prime % 11 != 0
  times = stride / prime
  prove 0 <= times < 72
  prove times * prime != stride by { cases times }
  prove every factor in 2..stride + 1 { prime % stride % factor != 0 or stride % factor != 0 } by {
    modular.multiples_wrap_away(prime % stride, prime / stride * (stride / factor), factor)
  }
}

proof fn owner_is_in_zone(zone: Zone, head_terms: Int, wheels: [Progressions], item: Item) {
  require are_wheels(wheels),
    zone.is_complete(head_terms, wheels),
    item.is_real(head_terms),
    zone.has(item)
  claim 0 <= zone.span_of(item.number) < zone.spans
  claim 0 <= zone.piece_of(item) < zone.pieces
  claim 0 <= zone.progression_of(item.number, wheels) < zone.progressions
  claim 0 <= zone.owner(item, wheels) < zone.jobs()

  if zone.kind is :near(class) | :far(class, _) {
    large_primes_miss_the_stride(item.number, wheel_at(zone.high))
  }
}

proof fn zone_job_has_its_own(
  job: Job,
  number: Int,
  head_terms: Int,
  wheels: [Progressions],
  item: Item,
) {
  require are_wheels(wheels), job.zone.is_complete(head_terms, wheels), item.is_real(head_terms)
  require 0 <= number < job.zone.jobs(), job.is_number(number)
  claim job.has(item, wheels) == (job.zone.has(item) and number == job.zone.owner(item, wheels))

  zone = job.zone
  row = number / zone.progressions
  quotient_bound(number, zone.progressions, zone.pieces * zone.spans)
  spans_tile(zone, row % zone.spans, item.number)
  if zone.has(item) {
    (piece, span, progression) =
      (zone.piece_of(item), zone.span_of(item.number), zone.progression_of(item.number, wheels))
    owner_is_in_zone(zone, head_terms, wheels, item)
    prove job.has(item, wheels)
      == (row / zone.spans == piece and row % zone.spans == span and job.progression == progression)
    index_splits(piece, span, zone.spans)
    index_splits(piece * zone.spans + span, progression, zone.progressions)
  }
}

proof fn job_has_its_own(plan: Plan, at: Int, number: Int, job: Job, item: Item) {
  require 0 <= at < plan.zones.size, job.zone == plan.zones[at], item.is_real(plan.head_terms)
  require 0 <= number < job.zone.jobs(), job.is_number(number)
  claim job.has(item, plan.wheels)
    == (plan.needs(item) and jobs_before(plan.zones, at) + number == plan.owner(item))

  zone_job_has_its_own(job, number, plan.head_terms, plan.wheels, item)
  if plan.zones.find_where(zone => zone.has(item)) is some(home) {
    owner_is_in_zone(plan.zones[home], plan.head_terms, plan.wheels, item)
    if home != at {
      jobs_before_grows(plan.zones, min(home, at) + 1, max(home, at))
    }
  }
}
