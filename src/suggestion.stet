// Chooses where to put the probe next.
part of hunt

// Distances are rounded, so a stop that's no more than this further from halfway is as near.
const tie_slack = geometry.units_per_mm / 1000

// The length that's left to search after a reading at this stop, if it goes the worse way.
spec fn Hunt.worst_remainder(self, at: Int) -> Int {
  (good, bad) = @suspect_stretch()
  max(@stops[at].distance() - good.distance(), bad.distance() - @stops[at].distance())
}

// Whether no stop in doubt is over 0.001 mm nearer to halfway than this one.
spec fn Hunt.is_about_nearest(self, at: Int) -> Bool {
  every other, stop in @stops {
    if @is_in_doubt(stop) {
      1000 * (@worst_remainder(at) - @worst_remainder(other)) <= geometry.units_per_mm
    }
  }
}

pub spec fn Hunt.has_stop_to_try(self) -> Bool {
  @cracked_via() is none and any stop in @stops { @is_in_doubt(stop) }
}

// The index in `stops` of the one in doubt that's nearest to halfway along the suspect stretch.
pub fn Hunt.suggestion(self) -> Int? {
  claim (result is not none) == @has_stop_to_try()
  claim if result is some(chosen) {
    0 <= chosen < @stops.size and @is_in_doubt(@stops[chosen]) and @is_about_nearest(chosen)
  }

  // A tie goes to the earlier stop.
  claim if result is some(chosen) {
    every other in 0..chosen {
      if @is_in_doubt(@stops[other]) { not @is_about_nearest(other) }
    }
  }

  if @cracked_via() is not none { return none }
  (good, bad) = @suspect_stretch()
  nearest = try @stops
    .filter_map(stop => if @is_in_doubt(stop) { stop.imbalance(good, bad) } else { none })
    .min()
  @stops.find_where(
    stop => stop.imbalance(good, bad) - nearest <= 2 * tie_slack and @is_in_doubt(stop)
  )
}

// Twice the distance from halfway between two other stops.
fn Stop.imbalance(self, good: Stop, bad: Stop) -> Int {
  (2 * @distance() - good.distance() - bad.distance()).abs()
}

pub fn Hunt.suggested_place(self) -> Int? {
  claim if @suggestion() is some(at) { result == @stops[at].place } else { result is none }

  @stops[try @suggestion()].place
}
