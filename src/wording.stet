// How lengths, copper and the next step are described to the user.
import ./app { App }
import ./board { Board, Piece }
import ./geometry { units_per_mm }
import ./hunt { Stop }

pub fn millimeters(length: Int, decimals: Size) -> Text {
  (F64(length) / F64(units_per_mm)).to_fixed(decimals)
}

// A board file has at most six decimals.
fn exact_millimeters(length: Int) -> Text { millimeters(length, 6).without_trailing_zeros() }

pub fn describe(listed: Board, piece: Piece) -> Text {
  names = listed.layer_names()
  (first, last) = (names[piece.layers.first], names[piece.layers.last])
  layers = if first == last { "on {first}" } else { "from {first} to {last}" }
  match piece.kind {
    :pad(name, _) => "Pad {name} {layers}, {exposure(listed, piece)}"
    :track => "Track {layers}"
    :via(false) => "Via {layers}"
    :via(true) => "Via {layers}, {exposure(listed, piece)}"
  }
}

fn exposure(listed: Board, place: Piece) -> Text {
  match listed.exposed_sides(place) {
    [] => "not exposed"
    [side] => "exposed on the {side.name}"
    else => "exposed on both sides"
  }
}

pub fn describe_connection(listed: Board, connection: Set<Int>) -> Text {
  pads = connection.filter_map(at => listed.pieces[at].pad_name())
  vias = connection.count(at => listed.pieces[at].kind is :via(_))
  counts = "{pads.size.with_noun("pad", "pads")} and {vias.with_noun("via", "vias")}"
  "Lit: {counts}  {pads.join(" ")}"
}

// A bare via goes by its center.
pub fn place_name(state: App, place: Int) -> Text {
  piece = state.piece(place)
  if piece.pad_name() is some(name) { return name }

  center = piece.shape.center()
  "via ({exact_millimeters(center.x)}, {exact_millimeters(center.y)})"
}

fn stop_name(state: App, stop: Stop) -> Text {
  name = place_name(state, stop.place)
  if stop.foot is none { name } else { "{name}'s branch" }
}

pub fn advice(state: App) -> Text {
  search = state.hunt else return marking_advice(state)
  if state.probe() is some(next) {
    question = "Is there continuity to {place_name(state, search.from)}? (y/n)"
    tip = if next.spot == state.piece(next.place).shape.center() { "" } else { "the tip of " }
    return "Probe {tip}{place_name(state, next.place)} on the {next.side.name}. {question}"
  }

  if search.cracked_via() is some(via) { return "The break is in {place_name(state, via)}." }

  (good, bad) = search.suspect_stretch()
  ends = "{stop_name(state, good)} and {stop_name(state, bad)}"
  length = millimeters(bad.distance() - good.distance(), 1)
  count = search.suspect_vias(state.circuit.value).size
  vias = if count == 0 { "" } else { " and {count.with_noun("via", "vias")}," }
  "The break is between {ends}: {length} mm{vias} with no exposed pad to try."
}

fn marking_advice(state: App) -> Text {
  match (state.marks.get(:a), state.marks.get(:b)) {
    (none, none) => "Press a and b on two pads that should be connected."
    (some(a), none) => "A is {place_name(state, a)}. Press b on the pad that it should reach."
    (none, some(b)) => "B is {place_name(state, b)}. Press a on the pad that it should reach."
    (some(a), some(b)) =>
      "No copper connects {place_name(state, a)} and {place_name(state, b)}, even on a sound board."
  }
}
