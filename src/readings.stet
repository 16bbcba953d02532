// What a reading says about the break, and about the other places where one could be taken.
part of hunt

// Whether there's continuity from the start of the route to a stop. One that's `carried` over from
// an earlier hunt has what the meter showed then.
pub data Reading { stop: Stop, has_continuity: Bool, carried: Measurement? = none }
  where carried is none or carried?.place == stop.place

pub type Fit = news | known | conflict

// A break that's just after `position`. If that's in a via, it doesn't say which side of the crack
// a face is on, so `live` has the positions that, read on one face, still have continuity to the
// start.
pub data Site { position: Position, live: Set<Position> }

spec fn Stop.could_read(self, has_continuity: Bool, site: Site) -> Bool {
  (if has_continuity { @position() <= site.position } else { site.position < @far_position() })
    and (@rank.has_two_faces or has_continuity == site.live.has(@position()))
}

// Whether a meter could give this reading, with the break at `site`.
pub spec fn Reading.is_true_of(self, site: Site) -> Bool { @stop.could_read(@has_continuity, site) }

pub spec fn are_true_of(readings: [Reading], site: Site) -> Bool {
  every reading in readings { reading.is_true_of(site) }
}

// Whether the reading puts `other` on its own side of the break.
fn Reading.forces(self, other: Stop) -> Bool {
  if @has_continuity {
    other.far_position() <= @stop.position()
  } else {
    @stop.far_position() <= other.position()
  }
}

// Whether two stops are the same copper, and so have to read alike.
fn Stop.shares_face(self, other: Stop) -> Bool {
  not @rank.has_two_faces and not other.rank.has_two_faces and @position() == other.position()
}

fn Reading.contradicts(self, other: Reading) -> Bool {
  @has_continuity != other.has_continuity and (@forces(other.stop) or @stop.shares_face(other.stop))
}

fn Reading.settles(self, other: Stop) -> Bool {
  other.place == @stop.place or @forces(other) or @stop.shares_face(other)
}

pub fn Hunt.is_in_doubt(self, stop: Stop) -> Bool {
  // A stop is in doubt until it's read, for as long as the break could be on either side of it.
  claim every early: Site {
    every late: Site {
      if are_true_of(@readings, early)
          and are_true_of(@readings, late)
          and stop.could_read(false, early)
          and stop.could_read(true, late) {
        result == every reading in @readings { reading.stop.place != stop.place }
      }
    }
  }

  // Continuity clears the stops before it, and none puts the break before the stops after it.
  claim if result {
    every reading in @readings {
      if reading.has_continuity {
        reading.stop.position() < stop.far_position()
      } else {
        stop.position() < reading.stop.far_position()
      }
    }
  }

  not @readings.any(reading => reading.settles(stop))
}

spec fn has_reading_at(readings: [Reading], stop: Stop, has_continuity: Bool) -> Bool {
  any reading in readings {
    reading.stop == stop and reading.has_continuity == has_continuity
  }
}

spec fn Hunt.has_read(self, place: Int, has_continuity: Bool) -> Bool {
  any reading in @evidence() {
    reading.stop.place == place and reading.has_continuity == has_continuity
  }
}

// The via or through pad that has read both ways, which ends the hunt.
pub fn Hunt.cracked_via(self) -> Int? {
  claim if result is some(via) { @has_read(via, true) and @has_read(via, false) }

  evidence = @evidence()
  for good in evidence {
    if good.has_continuity
        and evidence.any(bad => not bad.has_continuity and bad.stop.place == good.stop.place) {
      return good.stop.place
    }
  }

  none
}

// The readings so far, and the two that are given by the marks being parted.
pub fn Hunt.evidence(self) -> List<Reading> {
  given: List<Reading> = [
    Reading { stop: @first_stop().as_lead(), has_continuity: true },
    Reading { stop: @last_stop(), has_continuity: false },
  ]
  given + @readings
}

pub fn Hunt.fit_of(self, new: Reading) -> Fit {
  // Wherever the break is, true readings are never said not to fit.
  claim every site: Site {
    if are_true_of(@evidence(), site) and new.is_true_of(site) { result is not :conflict }
  }

  // None is accepted if it puts continuity beyond a place that had none.
  claim every each in @evidence() {
    (good, bad) = if new.has_continuity { (new, each) } else { (each, new) }
    if good.has_continuity and not bad.has_continuity and bad.stop.distance < good.stop.distance {
      result is :conflict
    }
  }

  evidence = @evidence()
  if evidence.any(each => each.contradicts(new)) { return :conflict }
  if evidence.any(each => each.has_continuity == new.has_continuity and each.settles(new.stop)) {
    return :known
  }

  :news
}
