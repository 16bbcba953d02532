// How lengths and copper are described to the user.
import ./board { Board, Piece, Side }
import ./geometry { units_per_mm }

pub fn millimeters(length: Int, decimals: Size) -> Text {
  (F64(length) / F64(units_per_mm)).to_fixed(decimals)
}

pub fn describe(listed: Board, piece: Piece) -> Text {
  names = listed.layer_names()
  (first, last) = (names[piece.layers.first], names[piece.layers.last])
  layers = if first == last { "on {first}" } else { "from {first} to {last}" }
  match piece.kind {
    :pad(name, _) => "Pad {name} {layers}, {exposure(listed, piece)}"
    :track => "Track {layers}"
    :via => "Via {layers}"
  }
}

fn exposure(listed: Board, pad: Piece) -> Text {
  match Side.all.filter(side => listed.is_exposed_on(pad, side)) {
    [] => "not exposed"
    [side] => "exposed on the {side.name}"
    else => "exposed on both sides"
  }
}

pub fn describe_connection(listed: Board, connection: Set<Int>) -> Text {
  pads = connection.filter_map(at => listed.pieces[at].pad_name())
  vias = connection.count(at => listed.pieces[at].kind is :via)
  counts = "{pads.size.with_noun("pad", "pads")} and {vias.with_noun("via", "vias")}"
  "Lit: {counts}  {pads.join(" ")}"
}
