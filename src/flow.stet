// How rejects thin out a flow of products. Only whole products count, and rounding never favors
// the promise: what comes out is rounded down, and what has to go in is rounded up.

// What eight of the fastest machines take in side by side.
pub const max_flow = 8_000_000_000

// Products per hour.
pub type Flow = Int where 0 <= it <= max_flow

// Products per hour, as the catalog or the order may give them.
type Rate = Int where 0 <= it <= 1_000_000_000

// One machine's capacity or a target, which is never zero.
pub type Speed = Rate where it >= 1

pub type Percent = Decimal(2)
pub type RejectRate = Percent where 0 <= it < 100

// 100 %, in the units of a RejectRate.
pub const whole = 10_000

// The share of products that pass, out of `whole`.
pub spec fn passing_share(rejects: RejectRate) -> Int { whole - rejects.units }

// Returns how many good products leave a machine that takes in `intake`.
pub fn good_output(intake: Flow, rejects: RejectRate) -> Flow {
  claim result * whole <= intake * passing_share(rejects) < (result + 1) * whole
  claim result <= intake

  intake * (whole - rejects.units) / whole
}

// Returns the least that a machine has to take in to put out `output` good products. It can be more
// than any machine's capacity.
pub fn required_intake(output: Flow, rejects: RejectRate) -> Int {
  claim every intake: Flow {
    (intake >= result) == (good_output(intake, rejects) >= output)
  }

  claim result >= output

  (output * whole).ceil_div(whole - rejects.units)
}

expect good_output(10_000, 2.5) == 9_750
expect good_output(101, 1) == 99
expect good_output(1, 0.01) == 0
expect required_intake(9_750, 2.5) == 10_000
expect required_intake(100, 1) == 102
expect required_intake(100, 0) == 100
expect required_intake(1_000_000_000, 99.99) == 10_000_000_000_000
