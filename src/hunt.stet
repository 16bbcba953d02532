// The state of a search for a break between two pads: its route, its stops and the readings so far.
import ./board { Layers, Piece }
import ./circuit { Circuit }
import ./geometry { Shape }
import ./route { Foot, LayerChange, Leg, Route }

part places, stops, readings, suspects, suggestion, carry

// `stops` has the places to suggest, in order from one marked pad to the other.
pub type Hunt {
  pub readonly from: Int,
  pub readonly to: Int,
  pub readonly route: Route,
  pub readonly stops: List<Stop>,
  pub readonly readings: List<Reading> = [],
  first_stop: Stop,
  last_stop: Stop,
  to_face: Face,  // the one on which `to` was found to be dead
}
  claim are_in_order(@stops)
  claim @first_stop.place == @from and @first_stop.distance() == 0
  claim @last_stop.place == @to and @last_stop.distance() == @route.length

// Whether the route joins the hunt's two pads, and the stops are just its other exposed places.
pub spec fn Hunt.follows_copper(self, loaded: Circuit) -> Bool {
  has_only_probe_points = every stop in @stops {
    is_probe_point(loaded, @route, stop.place) and stop.place != @from and stop.place != @to
  }

  has_all_probe_points = every place in 0..loaded.board.pieces.size {
    if is_probe_point(loaded, @route, place) and place != @from and place != @to {
      any stop in @stops { stop.place == place }
    }
  }

  @route.is_unbroken(loaded, @from, @to) and has_only_probe_points and has_all_probe_points
}

pub spec fn Hunt.is_fresh(self) -> Bool {
  @readings.is_empty() and every stop in @stops { @is_in_doubt(stop) }
}

// Returns none if no copper connects the two pads.
pub fn Hunt.between(loaded: Circuit, from: Int, to: Int) -> Hunt? {
  claim (result is not none) == loaded.connection(from).has(to)
  claim if result is some(begun) {
    begun.from == from and begun.to == to and begun.follows_copper(loaded)
  }

  claim if result is some(begun) { begun.is_fresh() }

  traced = try route.between(loaded, from, to)
  stops = stops_along(loaded, traced).filter(stop => stop.place != from and stop.place != to)
  prove are_in_order(stops)
  (first_stop, last_stop) = ends_of(loaded, traced)
  to_face = last_stop.probed_face(loaded)
  Hunt { from, to, route: traced, stops, first_stop, last_stop, to_face }
}

pub spec fn Hunt.is_after_reading(self, before: Hunt, reading: Reading) -> Bool {
  @stops == before.stops and @readings == before.readings + [reading]
}

// Records whether the meter found continuity from the start of the route to the suggested place.
pub fn Hunt.record(edit self, loaded: Circuit, has_continuity: Bool) {
  claim @stops == old @stops and @route == old @route

  // It leaves fewer stops in doubt.
  claim (old self).suggestion() is some(probed) and not @is_in_doubt(@stops[probed])
  claim every stop in @stops {
    if @is_in_doubt(stop) { (old self).is_in_doubt(stop) }
  }

  at = @suggestion() else panic("a stop is in doubt")
  @readings.push(Reading.at(loaded, @stops[at], has_continuity))
}

// Records a reading that the user chose to take, if it's news.
pub fn Hunt.offer(edit self, reading: Reading) -> Fit {
  claim identical(self, Hunt { ..old self, readings: @readings })
  claim result == (old self).fit_of(reading)
  claim @readings == if result is :news { old @readings + [reading] } else { old @readings }

  fit = @fit_of(reading)
  if fit is :news { @readings.push(reading) }
  fit
}

pub fn Hunt.has_readings(self) -> Bool { not @readings.is_empty() }

// Takes back the newest reading. If a move kept it, that may have placed the older ones by it, so
// they're judged again.
pub fn Hunt.undo_reading(edit self, loaded: Circuit) {
  claim identical(self, Hunt { ..old self, readings: @readings })

  // Whatever is left is at the place of an older reading.
  claim every reading in @readings {
    any at in 0..(old @readings).size - 1 { (old @readings)[at].stop.place == reading.stop.place }
  }

  newest = @readings.pop() else return
  if newest.carried is not none { @judge_again(loaded) }
}
