// What a reading says about the break, and about the other places where one could be taken.
part of hunt

// The face of its place that a reading was on. A crack in a via may part its two faces, and the
// viewer isn't told which one was touched. So where both are exposed, the probe was on `either`.
// Anywhere else it makes no difference, so each reading counts as on the `same` face. The meter's
// other lead stays on the `same` face of its pad, too.
pub type Face = same | either

// Whether there's continuity from the start of the route to a stop. One that's `carried` over from
// an earlier hunt has what the meter showed then.
pub data Reading { stop: Stop, face: Face, has_continuity: Bool, carried: Measurement? = none }
  where carried is none or carried?.place == stop.place

// This has to look at every part, so it's too slow to do for each stop when a hunt begins.
fn Stop.probed_face(self, loaded: Circuit) -> Face {
  listed = loaded.board
  is_two_faced =
    @position.phase == via_itself and listed.exposed_sides(listed.pieces[@place]).size == 2
  if is_two_faced { :either } else { :same }
}

// A reading with the probe at this stop.
pub fn Reading.at(loaded: Circuit, stop: Stop, has_continuity: Bool) -> Reading {
  claim result.stop == stop and result.has_continuity == has_continuity and result.carried is none

  Reading { stop, face: stop.probed_face(loaded), has_continuity }
}

// Says which side of the break the meter's other lead is on.
fn Reading.of_lead(stop: Stop, is_live: Bool) -> Reading {
  Reading { stop, face: :same, has_continuity: is_live }
}

pub type Fit = news | known | conflict

// A break that's just after `position`. If that's in a via, it doesn't say which side of the crack
// a face is on, so `live` has the positions that, read on one face, still have continuity to the
// start.
pub data Site { position: Position, live: Set<Position> }

spec fn Stop.could_read(self, face: Face, has_continuity: Bool, site: Site) -> Bool {
  (if has_continuity { @position <= site.position } else { site.position < @far_position() })
    and (face is :either or has_continuity == site.live.has(@position))
}

// Whether a meter could give this reading, with the break at `site`.
pub spec fn Reading.is_true_of(self, site: Site) -> Bool {
  @stop.could_read(@face, @has_continuity, site)
}

pub spec fn are_true_of(readings: [Reading], site: Site) -> Bool {
  every reading in readings { reading.is_true_of(site) }
}

// Whether the reading puts `other` on its own side of the break.
fn Reading.forces(self, other: Stop) -> Bool {
  if @has_continuity {
    other.far_position() <= @stop.position
  } else {
    @stop.far_position() <= other.position
  }
}

// Whether two readings were on the same copper, and so have to be alike.
fn Reading.shares_face(self, other: Reading) -> Bool {
  @face is :same and other.face is :same and @stop.position == other.stop.position
}

fn Reading.contradicts(self, other: Reading) -> Bool {
  @has_continuity != other.has_continuity and (@forces(other.stop) or @shares_face(other))
}

// Whether the reading leaves no need to try `other`.
fn Reading.settles(self, other: Stop) -> Bool {
  other.place == @stop.place
    or @forces(other)
    or (@face is :same and @stop.position == other.position)
}

pub fn Hunt.is_in_doubt(self, stop: Stop) -> Bool {
  // A stop is in doubt until it's read, for as long as the break could be on either side of it.
  claim every early: Site {
    every late: Site {
      if are_true_of(@readings, early)
          and are_true_of(@readings, late)
          and stop.could_read(:same, false, early)
          and stop.could_read(:same, true, late) {
        result == every reading in @readings { reading.stop.place != stop.place }
      }
    }
  }

  // Continuity clears the stops before it, and none puts the break before the stops after it.
  claim if result {
    every reading in @readings {
      if reading.has_continuity {
        reading.stop.position < stop.far_position()
      } else {
        stop.position < reading.stop.far_position()
      }
    }
  }

  not @readings.any(reading => reading.settles(stop))
}

spec fn has_reading_at(readings: [Reading], stop: Stop, has_continuity: Bool) -> Bool {
  any reading in readings {
    reading.stop == stop and reading.has_continuity == has_continuity
  }
}

spec fn Hunt.has_read(self, place: Int, has_continuity: Bool) -> Bool {
  any reading in @evidence() {
    reading.stop.place == place and reading.has_continuity == has_continuity
  }
}

// The via or through pad that has read both ways, which ends the hunt.
pub fn Hunt.cracked_via(self) -> Int? {
  claim if result is some(via) { @has_read(via, true) and @has_read(via, false) }

  evidence = @evidence()
  for good in evidence {
    if good.has_continuity
        and evidence.any(bad => not bad.has_continuity and bad.stop.place == good.stop.place) {
      return good.stop.place
    }
  }

  none
}

// The readings so far, and the two that are given by the marks being parted.
pub fn Hunt.evidence(self) -> List<Reading> {
  given: List<Reading> = [
    Reading.of_lead(@first_stop, true),
    Reading { stop: @last_stop, face: @to_face, has_continuity: false },
  ]
  given + @readings
}

pub fn Hunt.fit_of(self, new: Reading) -> Fit {
  // Wherever the break is, true readings are never said not to fit.
  claim every site: Site {
    if are_true_of(@evidence(), site) and new.is_true_of(site) { result is not :conflict }
  }

  // None is accepted if it puts continuity beyond a place that had none.
  claim every each in @evidence() {
    (good, bad) = if new.has_continuity { (new, each) } else { (each, new) }
    if good.has_continuity
        and not bad.has_continuity
        and bad.stop.distance() < good.stop.distance() {
      result is :conflict
    }
  }

  evidence = @evidence()
  if evidence.any(each => each.contradicts(new)) { return :conflict }
  if evidence.any(each => each.has_continuity == new.has_continuity and each.settles(new.stop)) {
    return :known
  }

  :news
}
