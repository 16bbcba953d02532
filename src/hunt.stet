// The search for a break between two pads: where to put the probe next.
import ./circuit { Circuit }
import ./geometry { Point }
import ./route { Leg, Route }

// A pad, and how far along the route it is.
pub data Stop { pad: Int, distance: Size }

// `stops` has the places to probe, in order from one marked pad to the other.
pub type Hunt {
  pub readonly from: Int,
  pub readonly to: Int,
  pub readonly route: Route,
  pub readonly stops: List<Stop>,
}

pub spec fn is_probe_point(loaded: Circuit, traced: Route, pad: Int) -> Bool {
  0 <= pad < loaded.board.pieces.size
    and loaded.board.is_exposed(loaded.board.pieces[pad])
    and any leg in traced.legs { leg.passes(loaded, pad) }
}

// A leg passes a pad `distance` along the route, and `offset` away from the pad's center.
data Passing { distance: Size, offset: Size }

fn Passing.of(leg: Leg, center: Point) -> Passing {
  beside = leg.line.nearest_to(center)
  Passing {
    distance: leg.distance + leg.line.start.distance_to(beside),
    offset: beside.distance_to(center),
  }
}

fn stops_along(loaded: Circuit, traced: Route) -> List<Stop> {
  claim every stop in result { is_probe_point(loaded, traced, stop.pad) }
  claim every pad in 0..loaded.board.pieces.size {
    if is_probe_point(loaded, traced, pad) {
      any stop in result { stop.pad == pad }
    }
  }

  // Several legs may pass one pad, and the one that comes nearest to its center places it.
  var nearest = Map<Int, Passing>()
  for done, leg in traced.legs {
    invariant every pad, _ in nearest { is_probe_point(loaded, traced, pad) }
    invariant has_pads_of(nearest, loaded, traced.legs[..done])

    pads = exposed_pads_on(loaded, leg)
    for at, pad in pads {
      invariant every found, _ in nearest { is_probe_point(loaded, traced, found) }
      invariant has_pads_of(nearest, loaded, traced.legs[..done])
      invariant every found in pads[..at] { nearest.has(found) }

      passing = Passing.of(leg, loaded.board.pieces[pad].shape.center())
      if nearest.get(pad) is some(earlier) and earlier.offset <= passing.offset { continue }
      nearest[pad] = passing
    }
  }

  var stops = nearest.map((pad, passing) => Stop { pad, distance: passing.distance })
  prove every pad, _ in nearest {
    any stop in stops { stop.pad == pad }
  }

  stops.sort_by_int(stop => stop.distance)
  stops
}

spec fn has_pads_of(found: Map<Int, Passing>, loaded: Circuit, legs: [Leg]) -> Bool {
  every leg in legs {
    every pad in 0..loaded.board.pieces.size {
      if leg.passes(loaded, pad) and loaded.board.is_exposed(loaded.board.pieces[pad]) {
        found.has(pad)
      }
    }
  }
}

fn exposed_pads_on(loaded: Circuit, leg: Leg) -> List<Int> {
  claim every pad in result { 0 <= pad < loaded.board.pieces.size }
  claim every pad in 0..loaded.board.pieces.size {
    result.has(pad)
      == (leg.passes(loaded, pad) and loaded.board.is_exposed(loaded.board.pieces[pad]))
  }

  nearby: List<Int> = [leg.piece] + loaded.contacts[leg.piece]
  nearby.filter(
    pad => leg.passes(loaded, pad) and loaded.board.is_exposed(loaded.board.pieces[pad])
  )
}

// Returns none if no copper connects the two pads.
pub fn Hunt.between(loaded: Circuit, from: Int, to: Int) -> Hunt? {
  claim (result is not none) == loaded.connection(from).has(to)
  claim if result is some(begun) {
    begun.route.is_unbroken(loaded, from, to) and every stop in begun.stops {
      is_probe_point(loaded, begun.route, stop.pad) and stop.pad != from and stop.pad != to
    }
  }

  claim if result is some(begun) {
    every pad in 0..loaded.board.pieces.size {
      if is_probe_point(loaded, begun.route, pad) and pad != from and pad != to {
        any stop in begun.stops { stop.pad == pad }
      }
    }
  }

  traced = try route.between(loaded, from, to)
  stops = stops_along(loaded, traced).filter(stop => stop.pad != from and stop.pad != to)
  Hunt { from, to, route: traced, stops }
}

// The stop that's nearest to halfway.
pub fn Hunt.suggestion(self) -> Stop? {
  claim (result is none) == @stops.is_empty()
  claim if result is some(chosen) {
    @stops.has(chosen) and every stop in @stops {
      (2 * chosen.distance - @route.length).abs() <= (2 * stop.distance - @route.length).abs()
    }
  }

  @stops.min_by(stop => (2 * stop.distance - @route.length).abs())
}
