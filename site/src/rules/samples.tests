// Dots, courts and saves that several tests use.
import ./chart { Point, Step }
import ./saved { Saved }

pub fn at(tax: Step, festivals: Step) -> Point { Point { tax, festivals } }

// Each of the taxes with each number of days. The taxes are in percent, as a player sees them.
pub fn grid_of(taxes: [Int], days: [Step]) -> List<Point> {
  taxes.flat_map(tax => days.map(festivals => at(tax / 5, festivals)))
}

pub fn dots(pairs: [(Int, Step)]) -> List<Point> { pairs.map(pair => at(pair.0 / 5, pair.1)) }

// Whether any two are neighbors. This goes by distance, and so shares nothing with the rule.
pub fn is_crowded(ideals: [Point]) -> Bool {
  ideals.any(a => {
    ideals.count(b => F64(a.tax - b.tax).hypot(F64(a.festivals - b.festivals)) < 1.5) > 1
  })
}

pub const twenty_trials: List<Point> = grid_of([10, 20, 30, 40, 50], [2, 5, 8, 11])
pub const thirty_six_trials: List<Point> = grid_of([5, 15, 25, 35, 45, 55], [1, 3, 5, 7, 9, 11])

// These are in doubt after the twenty trials, in Barony no. 1.
pub const seventeen_doubts: List<Point> = dots([
  (20, 9), (20, 12), (25, 8), (30, 7), (35, 7), (40, 7), (40, 9), (40, 10), (45, 7), (45, 8),
  (45, 12), (50, 7), (50, 9), (50, 12), (55, 6), (60, 7), (60, 12),
])

// These are the ideals in Empire no. 3, whose radii are 4, 3.5, 3, 2.5, 4.5 and 2.
pub const third_empire_ideals: List<Point> = [
  at(4, 9), at(10, 11), at(10, 7), at(6, 6), at(9, 8), at(2, 10),
]

// These have heights of 0 to 4 there, and no court that needs three decrees has a higher one.
pub const third_empire_by_height: List<Point> = [at(2, 5), at(0, 10), at(2, 8), at(8, 7), at(8, 9)]

// This is what another tab might have begun, and made a trial in.
pub const newer_reign = Saved { realm: :empire, number: 5, trials: [at(1, 1)], latest: at(1, 1) }
