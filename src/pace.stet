// Positions along the trail. Pace 0 is the 3 before pi's point, and pace n is the nth digit after.

// Where the series' denominators, about eight times the pace, get too large for exact arithmetic.
pub const last_pace = 10_000_000_000_000

pub type Pace = Int where 0 <= it <= last_pace
