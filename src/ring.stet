// The sums for a ring: copies of one shot, spaced so that their pattern repeats around her.
import ./flight { Bearing, Count, turned }

// A shot's place in a ring of `folds`, in which `index` shots come before it.
pub data Slot { folds: Count, index: Size } where folds >= 2

// A ring of 1 has no pattern to repeat, so its shot is like any that's played by itself.
pub fn slot(folds: Count, index: Size) -> Slot? {
  if folds == 1 { none } else { Slot { folds, index } }
}

// The aim of each shot in a ring of `folds`. They're each measured from the first, so that their
// rounding doesn't add up.
pub fn aims(first: Bearing, folds: Count, petals: Count) -> List<Bearing> {
  // The copy after the last would fall on the first one's petals, and no sooner one does.
  claim result.size > 0 and result.size * petals % folds == 0
  claim every fewer in 1..result.size { fewer * petals % folds != 0 } by {
    if fewer * petals % folds == 0 { flight.fewest_steps(fewer, petals, folds) }
  }

  shots = folds / petals.gcd(folds)
  List.filled_by(shots, at => turned(first, at, folds))
}

// How many degrees clockwise of its rounded aim the shot would be, if the ring were exactly even.
pub fn Slot.unrounding(self) -> F64 {
  360.0 * F64(@index) / F64(@folds) - F64(turned(0, @index, @folds)) / 100.0
}

// The aim that's half way from `first` to the next petal, when `petals` are spaced evenly.
pub fn between(first: Bearing, petals: Int) -> Bearing {
  require petals > 0

  turned(first, 1, 2 * petals)
}

expect between(35_000, 12) == 500
expect between(0, 7) == 2571
expect between(0, 32) == 563

expect aims(35_000, 12, 4) == [35_000, 2000, 5000]
expect aims(0, 12, 5).size == 12
expect aims(0, 7, 14) == [0]
expect aims(0, 7, 1) == [0, 5143, 10_286, 15_429, 20_571, 25_714, 30_857]
expect aims(0, 64, 16) == [0, 563, 1125, 1688]  // Halves go clockwise.

test "without its rounding, a ring is exactly even" (first: Bearing, folds: Count) {
  for index, aim in aims(first, folds, 1) {
    unrounding = slot(folds, index)?.unrounding() else 0.0
    degrees = F64((aim - first).floor_mod(36_000)) / 100.0 + unrounding
    expect (degrees * F64(folds)).is_near(360.0 * F64(index), 1e-9)
  }
}

test "a ring has the fewest shots whose petals can be shared among its folds" {
  for folds in 1..=360 {
    for petals in 1..=360 {
      var fewest = 1
      while fewest * petals % folds != 0 { fewest += 1 }
      expect aims(0, folds, petals).size == fewest
    }
  }
}
