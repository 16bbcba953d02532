// Finds the exposed places that a route passes, which are the stops that a hunt may suggest.
part of hunt

spec fn are_in_order(stops: [Stop]) -> Bool {
  every later in 0..stops.size {
    every earlier in 0..later { stops[earlier].distance() <= stops[later].distance() }
  }
}

spec fn is_exposed_on_leg(loaded: Circuit, leg: Leg, place: Int) -> Bool {
  route.is_on_leg(loaded.board.pieces, leg, place)
    and loaded.board.is_exposed(loaded.board.pieces[place])
}

// Whether the place is exposed and on the route.
pub spec fn is_probe_point(loaded: Circuit, traced: Route, place: Int) -> Bool {
  any leg in traced.legs { is_exposed_on_leg(loaded, leg, place) }
}

// A leg passes a place `distance` along the route, and `gap` away from its center.
data Passing { leg: Int, distance: Size, gap: Size }

// A reading at a place tells of the point where it meets the route, which may be far from its
// center.
fn Passing.of(loaded: Circuit, number: Int, leg: Leg, shape: Shape) -> Passing {
  meeting = match leg.copper(loaded).track() {
    some((line, radius)) => line.meeting_point(radius, shape)
    none => leg.line.start
  }

  Passing {
    leg: number,
    distance: leg.distance + leg.line.start.distance_to(meeting),
    gap: meeting.distance_to(shape.center()),
  }
}

fn stops_along(loaded: Circuit, traced: Route) -> List<Stop> {
  claim are_in_order(result)
  claim every stop in result { is_probe_point(loaded, traced, stop.place) }
  claim every place in 0..loaded.board.pieces.size {
    if is_probe_point(loaded, traced, place) {
      any stop in result { stop.place == place }
    }
  }

  // Several legs may pass one place. Its own leg counts, or else the one that comes nearest to its
  // center.
  var nearest = Map<Int, Passing>()
  for done, leg in traced.legs {
    // A via has no length, so its places are put in the order in which the route meets their
    // layers.
    descent = traced.descent_at(loaded, done)
    places = exposed_places_on(loaded, leg)
      .sorted_by(place => descent * loaded.board.pieces[place].layers.depth())
    for at, place in places {
      invariant every found, _ in nearest { is_probe_point(loaded, traced, found) }
      invariant has_places_of(nearest, loaded, traced.legs[..done])
      invariant every found in places[..at] { nearest.has(found) }

      passing = Passing.of(loaded, done, leg, loaded.board.pieces[place].shape)
      is_nearer = not nearest.has(place) or passing.gap < nearest[place].gap
      if is_nearer or place == leg.piece { nearest[place] = passing }
    }
  }

  var stops = nearest.map((place, passing) => Stop {
    place,
    leg: passing.leg,
    position: Position { distance: passing.distance },
  })

  changes = traced.metered_changes(loaded)
  for turn, edit stop in stops {
    stop.position = stop.position_among(loaded, traced, changes, turn)
  }

  stops.sort_by(stop => stop.position)
  stops
}

spec fn has_places_of(found: Map<Int, Passing>, loaded: Circuit, legs: [Leg]) -> Bool {
  every leg in legs {
    every place in 0..loaded.board.pieces.size {
      if is_exposed_on_leg(loaded, leg, place) { found.has(place) }
    }
  }
}

fn exposed_places_on(loaded: Circuit, leg: Leg) -> List<Int> {
  claim every place in result { is_exposed_on_leg(loaded, leg, place) }
  claim every place in 0..loaded.board.pieces.size {
    if is_exposed_on_leg(loaded, leg, place) { result.has(place) }
  }

  nearby: List<Int> = [leg.piece] + loaded.contacts[leg.piece]
  nearby.filter(
    place => leg.passes(loaded, place) and loaded.board.is_exposed(loaded.board.pieces[place])
  )
}
