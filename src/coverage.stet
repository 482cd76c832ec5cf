// What it means for a plan's jobs to cover the series, each part once.
part of plan

// A term after the head, or one round of the share of a prime or of a higher power.
pub data Item { family: Family, number: Size, round: Size }
pub type Family = term | power | prime

// With `Plan.job`'s claim, this says that each item of the series is in exactly one job.
pub proof fn each_item_has_a_job(plan: Plan, item: Item) {
  require item.is_real(plan.head_terms), plan.needs(item)
  claim 0 <= plan.owner(item) < jobs_before(plan.zones, plan.zones.size)

  if plan.zones.find_where(zone => zone.has(item)) is some(at) {
    owner_is_in_zone(plan.zones[at], plan.head_terms, plan.wheels, item)
  }
}

// A share has the rounds that begin in the head, up to one period. Any number may stand for a
// power.
spec fn Item.is_real(self, head_terms: Int) -> Bool {
  @family is :term
    or (@round * @number < head_terms
      and @round < @number
      and (@family is :power or is_odd_prime(@number)))
}

// The head's denominators are below `8 * head_terms`. The first that a prime of class three
// divides is twice that prime.
spec fn Item.is_in_series(self, head_terms: Int, all_terms: Int) -> Bool {
  match @family {
    :term => head_terms <= @number < all_terms
    :power => 9 <= @number < 8 * head_terms
    :prime =>
      3 <= @number and (if @number % 4 == 1 { @number } else { 2 * @number }) < 8 * head_terms
  }
}

spec fn Plan.needs(self, item: Item) -> Bool {
  item.is_in_series(@head_terms, @pace - 1 + 8 * @width)
}

spec fn Item.is_of(self, kind: Kind) -> Bool {
  match kind {
    :terms => @family is :term
    :powers => @family is :power
    :small(class) | :near(class) | :far(class, _) =>
      @family is :prime and (@number % 4 == 1) == (class is :one)
  }
}

spec fn Zone.has(self, item: Item) -> Bool { item.is_of(@kind) and @low <= item.number < @high }

spec fn Job.has(self, item: Item, wheels: [Progressions]) -> Bool {
  item.is_of(@zone.kind)
    and @low <= item.number < @high
    and (@zone.takes_all_rounds() or @rounds.first <= item.round < @rounds.end)
    and match @zone.kind {
      :near(class) | :far(class, _) => remainders_for(wheels, class, @zone.high).get(@progression)
          is some(remainder)
        and remainder == item.number % wheel_at(@zone.high).stride
      else => true
    }
}

spec fn Zone.takes_all_rounds(self) -> Bool { @kind is :terms | :far(_, _) }

spec fn zones_with(zones: [Zone], item: Item) -> Int { zones.count(zone => zone.has(item)) }

spec fn is_odd_prime(number: Int) -> Bool {
  number >= 3 and number % 2 == 1 and every factor in 2..number { number % factor != 0 }
}

spec fn wheel_at(high: Int) -> Wheel {
  Wheel.all.last_where(wheel => high >= wheel.from) else :narrow
}

spec fn has_wheel(wheels: [Progressions], high: Int) -> Bool { Int(wheel_at(high)) < wheels.size }

spec fn remainders_for(wheels: [Progressions], class: Class, high: Int) -> [u16] {
  if has_wheel(wheels, high) and Int(class) < wheels[Int(wheel_at(high))].remainders.size {
    wheels[Int(wheel_at(high))].remainders[Int(class)]
  } else {
    []
  }
}
