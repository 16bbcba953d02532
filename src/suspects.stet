// What the readings leave suspect: the stretch that's shown in yellow, and the vias in red.
part of hunt

fn Hunt.last_good(self) -> Stop? {
  claim if result is some(stop) { has_reading_at(@readings, stop, true) }

  @readings.filter(each => each.has_continuity).max_by(each => each.stop.position)?.stop
}

fn Hunt.first_bad(self) -> Stop? {
  claim if result is some(stop) { has_reading_at(@readings, stop, false) }

  @readings.filter(each => not each.has_continuity).min_by(each => each.stop.far_position())?.stop
}

// The two stops that the break is known to lie between.
pub fn Hunt.suspect_stretch(self) -> (Stop, Stop) {
  // Wherever the break is, true readings never rule it out.
  claim every site: Site {
    if site.position.distance <= @route.length and are_true_of(@readings, site) {
      result.0.distance() <= site.position.distance <= result.1.distance()
    }
  }

  // Each end is a marked pad or has been read, and no reading is wasted.
  claim has_reading_at(@evidence(), result.0, true)
  claim has_reading_at(@evidence(), result.1, false)
  claim every reading in @readings {
    if reading.has_continuity {
      reading.stop.distance() <= result.0.distance()
    } else {
      result.1.distance() <= reading.stop.distance()
    }
  }

  (@last_good() else @first_stop, @first_bad() else @last_stop)
}

// The copper that's shown in yellow.
pub fn Hunt.suspect_legs(self) -> List<Leg> {
  claim if @cracked_via() is none and @suspect_stretch() is (good, bad) {
    result == @route.legs_between(good.distance(), bad.distance())
  }

  if @cracked_via() is not none { return [] }
  (good, bad) = @suspect_stretch()
  @route.legs_between(good.distance(), bad.distance())
}

// The copper that a stop counts as.
spec fn Stop.contact(self, pieces: [Piece]) -> Piece? {
  foot = @foot else return pieces.get(@place)
  Piece { kind: :track, shape: geometry.disc(foot.point, 0), layers: foot.layers }
}

// Whether a crack in the via at leg `at` could part the stop from the route's end, if `toward` is
// 1, or from its start, if that's -1.
spec fn Hunt.could_be_parted(self, pieces: [Piece], stop: Stop, at: Int, toward: Int) -> Bool {
  stop.contact(pieces) is some(copper)
    and @route.piece_at(pieces, at) is some(via)
    and @route.piece_at(pieces, at + toward) is some(beyond)
    and if copper.joins(via) {
      route.share_no_layer(copper.layers, beyond.layers)
    } else {
      (at - stop.leg) * toward > 0
    }
}

// The vias and through pads by which the route changes layers within the suspect stretch, and any
// marked pad there that's read through its barrel.
pub fn Hunt.suspect_vias(self, loaded: Circuit) -> List<Int> {
  claim every via in result {
    any change: LayerChange {
      @route.is_metered_change(loaded.board, change) and @route.legs[change.leg].piece == via
    }
  }

  // No via is cleared while a crack in it would explain the readings on both sides.
  claim every at in 1..@route.legs.size - 1 {
    if @route.must_change_at(loaded.board.pieces, at)
        and (@cracked_via() is none or @cracked_via() == @route.legs[at].piece)
        and (if @last_good() is some(good) { @could_be_parted(loaded.board.pieces, good, at, 1) })
        and (if @first_bad() is some(bad) { @could_be_parted(loaded.board.pieces, bad, at, -1) }) {
      result.has(@route.legs[at].piece)
    }
  }

  // A marked pad whose barrel could part the marks is suspect from the start.
  claim if @readings.is_empty() and @from != @to {
    last = @route.legs.size - 1
    (if @route.could_crack_off(loaded.board, 0, 1) { result.has(@route.legs[0].piece) })
      and (if @route.could_crack_off(loaded.board, last, last - 1) {
        result.has(@route.legs[last].piece)
      })
  }

  claim if @cracked_via() is some(cracked) {
    every via in result { via == cracked }
  }

  (good, bad, cracked) = (@last_good(), @first_bad(), @cracked_via())
  @route.metered_changes(loaded).filter_map(change => {
    via = @route.legs[change.leg].piece
    if cracked is not none {
      return if cracked == via { via } else { none }
    }

    if good is some(stop) and stop.order_at(loaded, @route, change) is :after { return none }
    if bad is some(stop) and stop.order_at(loaded, @route, change) is :before { return none }
    via
  })
}
