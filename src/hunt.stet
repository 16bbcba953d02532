// The search for a break between two pads: where to put the probe next.
import ./board { Layers, Piece }
import ./circuit { Circuit }
import ./geometry { Shape }
import ./route { Foot, LayerChange, Leg, Route }

part order, readings, carry

// Distances are rounded, so a stop that's no more than this further from halfway is as near.
const tie_slack = geometry.units_per_mm / 1000

// A place, which is a pad or a bare via, and where along the route a reading at it counts. `leg`
// is the number of the leg there. One on a side branch has a `foot`, and counts as a pad there
// would.
pub data Stop { place: Int, leg: Int, position: Position, foot: Foot? = none }

// `stops` has the places to suggest, in order from one marked pad to the other.
pub type Hunt {
  pub readonly from: Int,
  pub readonly to: Int,
  pub readonly route: Route,
  pub readonly stops: List<Stop>,
  pub readonly readings: List<Reading> = [],
  first_stop: Stop,
  last_stop: Stop,
  to_face: Face,  // the one on which `to` was found to be dead
}
  claim are_in_order(@stops)
  claim @first_stop.place == @from and @first_stop.distance() == 0
  claim @last_stop.place == @to and @last_stop.distance() == @route.length

spec fn are_in_order(stops: [Stop]) -> Bool {
  every later in 0..stops.size {
    every earlier in 0..later { stops[earlier].distance() <= stops[later].distance() }
  }
}

spec fn is_exposed_on_leg(loaded: Circuit, leg: Leg, place: Int) -> Bool {
  route.is_on_leg(loaded.board.pieces, leg, place)
    and loaded.board.is_exposed(loaded.board.pieces[place])
}

// Whether the place is exposed and on the route.
pub spec fn is_probe_point(loaded: Circuit, traced: Route, place: Int) -> Bool {
  any leg in traced.legs { is_exposed_on_leg(loaded, leg, place) }
}

// A leg passes a place `distance` along the route, and `gap` away from its center.
data Passing { leg: Int, distance: Size, gap: Size }

// A reading at a place tells of the point where it meets the route, which may be far from its
// center.
fn Passing.of(loaded: Circuit, number: Int, leg: Leg, shape: Shape) -> Passing {
  meeting = match leg.copper(loaded).track() {
    some((line, radius)) => line.meeting_point(radius, shape)
    none => leg.line.start
  }

  Passing {
    leg: number,
    distance: leg.distance + leg.line.start.distance_to(meeting),
    gap: meeting.distance_to(shape.center()),
  }
}

fn stops_along(loaded: Circuit, traced: Route) -> List<Stop> {
  claim are_in_order(result)
  claim every stop in result { is_probe_point(loaded, traced, stop.place) }
  claim every place in 0..loaded.board.pieces.size {
    if is_probe_point(loaded, traced, place) {
      any stop in result { stop.place == place }
    }
  }

  // Several legs may pass one place. Its own leg counts, or else the one that comes nearest to its
  // center.
  var nearest = Map<Int, Passing>()
  for done, leg in traced.legs {
    // A via has no length, so its places are put in the order in which the route meets their
    // layers.
    descent = traced.descent_at(loaded, done)
    places = exposed_places_on(loaded, leg)
      .sorted_by(place => descent * loaded.board.pieces[place].layers.depth())
    for at, place in places {
      invariant every found, _ in nearest { is_probe_point(loaded, traced, found) }
      invariant has_places_of(nearest, loaded, traced.legs[..done])
      invariant every found in places[..at] { nearest.has(found) }

      passing = Passing.of(loaded, done, leg, loaded.board.pieces[place].shape)
      is_nearer = not nearest.has(place) or passing.gap < nearest[place].gap
      if is_nearer or place == leg.piece { nearest[place] = passing }
    }
  }

  var stops = nearest.map((place, passing) => Stop {
    place,
    leg: passing.leg,
    position: Position { distance: passing.distance },
  })

  changes = traced.metered_changes(loaded)
  for turn, edit stop in stops {
    stop.position = stop.position_among(loaded, traced, changes, turn)
  }

  stops.sort_by(stop => stop.position)
  stops
}

spec fn has_places_of(found: Map<Int, Passing>, loaded: Circuit, legs: [Leg]) -> Bool {
  every leg in legs {
    every place in 0..loaded.board.pieces.size {
      if is_exposed_on_leg(loaded, leg, place) { found.has(place) }
    }
  }
}

fn exposed_places_on(loaded: Circuit, leg: Leg) -> List<Int> {
  claim every place in result { is_exposed_on_leg(loaded, leg, place) }
  claim every place in 0..loaded.board.pieces.size {
    if is_exposed_on_leg(loaded, leg, place) { result.has(place) }
  }

  nearby: List<Int> = [leg.piece] + loaded.contacts[leg.piece]
  nearby.filter(
    place => leg.passes(loaded, place) and loaded.board.is_exposed(loaded.board.pieces[place])
  )
}

// Whether the route joins the hunt's two pads, and the stops are just its other exposed places.
pub spec fn Hunt.follows_copper(self, loaded: Circuit) -> Bool {
  has_only_probe_points = every stop in @stops {
    is_probe_point(loaded, @route, stop.place) and stop.place != @from and stop.place != @to
  }

  has_all_probe_points = every place in 0..loaded.board.pieces.size {
    if is_probe_point(loaded, @route, place) and place != @from and place != @to {
      any stop in @stops { stop.place == place }
    }
  }

  @route.is_unbroken(loaded, @from, @to) and has_only_probe_points and has_all_probe_points
}

pub spec fn Hunt.is_fresh(self) -> Bool {
  @readings.is_empty() and every stop in @stops { @is_in_doubt(stop) }
}

// Returns none if no copper connects the two pads.
pub fn Hunt.between(loaded: Circuit, from: Int, to: Int) -> Hunt? {
  claim (result is not none) == loaded.connection(from).has(to)
  claim if result is some(begun) {
    begun.from == from and begun.to == to and begun.follows_copper(loaded)
  }

  claim if result is some(begun) { begun.is_fresh() }

  traced = try route.between(loaded, from, to)
  stops = stops_along(loaded, traced).filter(stop => stop.place != from and stop.place != to)
  prove are_in_order(stops)
  (first_stop, last_stop) = ends_of(loaded, traced)
  to_face = last_stop.probed_face(loaded)
  Hunt { from, to, route: traced, stops, first_stop, last_stop, to_face }
}

fn Hunt.last_good(self) -> Stop? {
  claim if result is some(stop) { has_reading_at(@readings, stop, true) }

  @readings.filter(each => each.has_continuity).max_by(each => each.stop.position)?.stop
}

fn Hunt.first_bad(self) -> Stop? {
  claim if result is some(stop) { has_reading_at(@readings, stop, false) }

  @readings.filter(each => not each.has_continuity).min_by(each => each.stop.far_position())?.stop
}

// The two stops that the break is known to lie between.
pub fn Hunt.suspect_stretch(self) -> (Stop, Stop) {
  // Wherever the break is, true readings never rule it out.
  claim every site: Site {
    if site.position.distance <= @route.length and are_true_of(@readings, site) {
      result.0.distance() <= site.position.distance <= result.1.distance()
    }
  }

  // Each end is a marked pad or has been read, and no reading is wasted.
  claim has_reading_at(@evidence(), result.0, true)
  claim has_reading_at(@evidence(), result.1, false)
  claim every reading in @readings {
    if reading.has_continuity {
      reading.stop.distance() <= result.0.distance()
    } else {
      result.1.distance() <= reading.stop.distance()
    }
  }

  (@last_good() else @first_stop, @first_bad() else @last_stop)
}

// The copper that's shown in yellow.
pub fn Hunt.suspect_legs(self) -> List<Leg> {
  claim if @cracked_via() is none and @suspect_stretch() is (good, bad) {
    result == @route.legs_between(good.distance(), bad.distance())
  }

  if @cracked_via() is not none { return [] }
  (good, bad) = @suspect_stretch()
  @route.legs_between(good.distance(), bad.distance())
}

// The copper that a stop counts as.
spec fn Stop.contact(self, pieces: [Piece]) -> Piece? {
  foot = @foot else return pieces.get(@place)
  Piece { kind: :track, shape: geometry.disc(foot.point, 0), layers: foot.layers }
}

// Whether a crack in the via at leg `at` could part the stop from the route's end, if `toward` is
// 1, or from its start, if that's -1.
spec fn Hunt.could_be_parted(self, pieces: [Piece], stop: Stop, at: Int, toward: Int) -> Bool {
  stop.contact(pieces) is some(copper)
    and @route.piece_at(pieces, at) is some(via)
    and @route.piece_at(pieces, at + toward) is some(beyond)
    and if copper.joins(via) {
      route.share_no_layer(copper.layers, beyond.layers)
    } else {
      (at - stop.leg) * toward > 0
    }
}

// The vias and through pads by which the route changes layers within the suspect stretch, and any
// marked pad there that's read through its barrel.
pub fn Hunt.suspect_vias(self, loaded: Circuit) -> List<Int> {
  claim every via in result {
    any change: LayerChange {
      @route.is_metered_change(loaded.board, change) and @route.legs[change.leg].piece == via
    }
  }

  // No via is cleared while a crack in it would explain the readings on both sides.
  claim every at in 1..@route.legs.size - 1 {
    if @route.must_change_at(loaded.board.pieces, at)
        and (@cracked_via() is none or @cracked_via() == @route.legs[at].piece)
        and (if @last_good() is some(good) { @could_be_parted(loaded.board.pieces, good, at, 1) })
        and (if @first_bad() is some(bad) { @could_be_parted(loaded.board.pieces, bad, at, -1) }) {
      result.has(@route.legs[at].piece)
    }
  }

  // A marked pad whose barrel could part the marks is suspect from the start.
  claim if @readings.is_empty() and @from != @to {
    last = @route.legs.size - 1
    (if @route.could_crack_off(loaded.board, 0, 1) { result.has(@route.legs[0].piece) })
      and (if @route.could_crack_off(loaded.board, last, last - 1) {
        result.has(@route.legs[last].piece)
      })
  }

  claim if @cracked_via() is some(cracked) {
    every via in result { via == cracked }
  }

  (good, bad, cracked) = (@last_good(), @first_bad(), @cracked_via())
  @route.metered_changes(loaded).filter_map(change => {
    via = @route.legs[change.leg].piece
    if cracked is not none {
      return if cracked == via { via } else { none }
    }

    if good is some(stop) and stop.order_at(loaded, @route, change) is :after { return none }
    if bad is some(stop) and stop.order_at(loaded, @route, change) is :before { return none }
    via
  })
}

// The length that's left to search after a reading at this stop, if it goes the worse way.
spec fn Hunt.worst_remainder(self, at: Int) -> Int {
  (good, bad) = @suspect_stretch()
  max(@stops[at].distance() - good.distance(), bad.distance() - @stops[at].distance())
}

// Whether no stop in doubt is over 0.001 mm nearer to halfway than this one.
spec fn Hunt.is_about_nearest(self, at: Int) -> Bool {
  every other, stop in @stops {
    if @is_in_doubt(stop) {
      1000 * (@worst_remainder(at) - @worst_remainder(other)) <= geometry.units_per_mm
    }
  }
}

pub spec fn Hunt.has_stop_to_try(self) -> Bool {
  @cracked_via() is none and any stop in @stops { @is_in_doubt(stop) }
}

// The index in `stops` of the one in doubt that's nearest to halfway along the suspect stretch.
pub fn Hunt.suggestion(self) -> Int? {
  claim (result is not none) == @has_stop_to_try()
  claim if result is some(chosen) {
    0 <= chosen < @stops.size and @is_in_doubt(@stops[chosen]) and @is_about_nearest(chosen)
  }

  // A tie goes to the earlier stop.
  claim if result is some(chosen) {
    every other in 0..chosen {
      if @is_in_doubt(@stops[other]) { not @is_about_nearest(other) }
    }
  }

  if @cracked_via() is not none { return none }
  (good, bad) = @suspect_stretch()
  nearest = try @stops
    .filter_map(stop => if @is_in_doubt(stop) { stop.imbalance(good, bad) } else { none })
    .min()
  @stops.find_where(
    stop => stop.imbalance(good, bad) - nearest <= 2 * tie_slack and @is_in_doubt(stop)
  )
}

// Twice the distance from halfway between two other stops.
fn Stop.imbalance(self, good: Stop, bad: Stop) -> Int {
  (2 * @distance() - good.distance() - bad.distance()).abs()
}

pub fn Hunt.suggested_place(self) -> Int? {
  claim if @suggestion() is some(at) { result == @stops[at].place } else { result is none }

  @stops[try @suggestion()].place
}

pub spec fn Hunt.is_after_reading(self, before: Hunt, reading: Reading) -> Bool {
  @stops == before.stops and @readings == before.readings + [reading]
}

// Records whether the meter found continuity from the start of the route to the suggested place.
pub fn Hunt.record(edit self, loaded: Circuit, has_continuity: Bool) {
  claim @stops == old @stops and @route == old @route

  // It leaves fewer stops in doubt.
  claim (old self).suggestion() is some(probed) and not @is_in_doubt(@stops[probed])
  claim every stop in @stops {
    if @is_in_doubt(stop) { (old self).is_in_doubt(stop) }
  }

  at = @suggestion() else panic("a stop is in doubt")
  @readings.push(Reading.at(loaded, @stops[at], has_continuity))
}

// Where a reading at this piece counts. That's none unless it's exposed and on the hunt's
// connection.
pub fn Hunt.stop_for(self, loaded: Circuit, place: Int) -> Stop? {
  claim if result is some(stop) {
    stop.place == place and loaded.board.is_exposed(loaded.board.pieces[place])
  }

  if loaded.board.is_exposed(loaded.board.pieces[place]) { @stop_of(loaded, place) } else { none }
}

// The same for any place on the connection, since a hunt may have started at a hidden pad.
fn Hunt.stop_of(self, loaded: Circuit, place: Int) -> Stop? {
  claim if result is some(stop) { stop.place == place }

  if place == @from { return @first_stop }
  if place == @to { return @last_stop }
  if @stops.first_where(stop => stop.place == place) is some(stop) { return stop }

  var stop = match @route.legs.find_where(leg => leg.piece == place) {
    some(leg) => Stop { place, leg, position: Position { distance: @route.legs[leg].distance } }
    none => try @branch_to(loaded, place)
  }

  stop.position = stop.position_among(loaded, @route, @route.metered_changes(loaded), branch_turn)
  stop
}

fn Hunt.branch_to(self, loaded: Circuit, place: Int) -> Stop? {
  foot = @route.foot_of(loaded, try route.between(loaded, @from, place))

  // Rounding mustn't put a branch ahead of a place at its foot.
  beside = @stops.last_where(
    stop => stop.leg == foot.leg and 0 <= stop.distance() - foot.distance <= route.rounding_slack
  )
  distance = beside?.position.distance else foot.distance
  Stop { place, leg: foot.leg, position: Position { distance }, foot }
}

// Records a reading that the user chose to take, if it's news.
pub fn Hunt.offer(edit self, reading: Reading) -> Fit {
  claim identical(self, Hunt { ..old self, readings: @readings })
  claim result == (old self).fit_of(reading)
  claim @readings == if result is :news { old @readings + [reading] } else { old @readings }

  fit = @fit_of(reading)
  if fit is :news { @readings.push(reading) }
  fit
}

pub fn Hunt.has_readings(self) -> Bool { not @readings.is_empty() }

// Takes back the newest reading. If a move kept it, that may have placed the older ones by it, so
// they're judged again.
pub fn Hunt.undo_reading(edit self, loaded: Circuit) {
  claim identical(self, Hunt { ..old self, readings: @readings })

  // Whatever is left is at the place of an older reading.
  claim every reading in @readings {
    any at in 0..(old @readings).size - 1 { (old @readings)[at].stop.place == reading.stop.place }
  }

  if @readings.pop()?.carried is none { return }
  older = @measurements()
  @readings.clear()
  @carry_over(loaded, older)
}
