// What a board is made of, which of its copper joins, and where a probe can reach it.
import ./geometry { Point, Radius, Rect, Segment, Shape, units_per_mm }

// How far a pad's tip is inside its edge.
const tip_inset = units_per_mm / 10

pub type Side = top | bottom

// A run of copper layers, which are numbered from 0 at the top.
pub data Layers { first: Size, last: Size } where first <= last

// A covered pad is under solder mask or a coating, and so is a via unless it's bare.
pub type Kind = pad(name: Text, is_covered: Bool) | track | via(is_bare: Bool)

// One piece of copper: a pad, a via, or a straight stretch of track.
pub data Piece { kind: Kind, shape: Shape, layers: Layers }

// A part's body hides what's under it, and conducts nothing.
pub data Part { name: Text, side: Side, body: Rect }

pub data Board { inner_layers: List<Text> = [], pieces: List<Piece> = [], parts: List<Part> = [] }

pub fn Side.opposite(self) -> Side {
  if self is :top { :bottom } else { :top }
}

pub fn Layers.only(layer: Size) -> Layers { Layers { first: layer, last: layer } }

pub fn Layers.has(self, layer: Int) -> Bool { @first <= layer <= @last }

pub fn Layers.shared_with(self, other: Layers) -> Layers? {
  (first, last) = (max(@first, other.first), min(@last, other.last))
  if first <= last { Layers { first, last } } else { none }
}

pub fn Layers.overlaps(self, other: Layers) -> Bool { @shared_with(other) is not none }

// Orders runs of layers by their middles, from the top down.
pub fn Layers.depth(self) -> Int { @first + @last }

pub fn Piece.pad_name(self) -> Str? {
  if @kind is :pad(name, _) { name } else { none }
}

// A track's center line and radius.
pub fn Piece.track(self) -> (Segment, Radius)? {
  if @kind is :track and @shape is :stroke(line, radius) { (line, radius) } else { none }
}

// The spots that a probe could touch if no part were in the way, with the best first.
pub fn Piece.spots(self) -> List<Point> {
  (center, bounds) = (@shape.center(), @shape.bounds())
  if @kind is :via(true) { return [center] }
  if @kind is not :pad(_, false) { return [] }

  var spots: List<Point> = [center]
  if bounds.width() > 2 * tip_inset {
    spots.push(Point { ..center, x: bounds.low.x + tip_inset })
    spots.push(Point { ..center, x: bounds.high.x - tip_inset })
  }

  if bounds.height() > 2 * tip_inset {
    spots.push(Point { ..center, y: bounds.low.y + tip_inset })
    spots.push(Point { ..center, y: bounds.high.y - tip_inset })
  }

  spots
}

pub fn Piece.joins(self, other: Piece) -> Bool {
  claim result
    == (@shape.touches(other.shape) and any layer: Size {
      @layers.first <= layer <= @layers.last and other.layers.first <= layer <= other.layers.last
    })

  shared = max(@layers.first, other.layers.first)
  @layers.has(shared) and other.layers.has(shared) and @shape.touches(other.shape)
}

pub proof fn joining_is_mutual(a: Piece, b: Piece) { claim a.joins(b) == b.joins(a) }

pub fn Board.layer_names(self) -> List<Text> {
  var names: List<Text> = ["top"]
  names.extend(@inner_layers)
  names.push("bottom")
  names
}

pub fn Board.outer_layer(self, side: Side) -> Size {
  match side {
    :top => 0
    :bottom => @inner_layers.size + 1
  }
}

pub fn Board.all_layers(self) -> Layers { Layers { first: 0, last: @outer_layer(:bottom) } }

pub spec fn Board.is_clear(self, spot: Point, side: Side) -> Bool {
  every part in @parts { part.side != side or not part.body.contains(spot) }
}

// The first of the piece's spots that a probe can touch from that side.
pub fn Board.spot_on(self, piece: Piece, side: Side) -> Point? {
  // A probe is never sent to an inner layer, through a coating or under a part.
  claim if result is some(spot) {
    piece.kind is :pad(_, false) | :via(true)
      and (if side is :top {
        piece.layers.first == 0
      } else {
        piece.layers.last > @inner_layers.size
      })
      and piece.spots().has(spot)
      and @is_clear(spot, side)
  }

  // Nothing else hides a spot on an outer layer, and no clear one is passed over.
  claim if piece.layers.first <= @outer_layer(side) <= piece.layers.last {
    every at, spot in piece.spots() {
      if @is_clear(spot, side) {
        result is some(chosen) and piece.spots()[..at + 1].has(chosen)
      }
    }
  }

  if not piece.layers.has(@outer_layer(side)) { return none }
  piece.spots()
    .first_where(spot => not @parts.any(part => part.side == side and part.body.contains(spot)))
}

pub fn Board.is_exposed_on(self, piece: Piece, side: Side) -> Bool {
  @spot_on(piece, side) is not none
}

pub fn Board.is_exposed(self, piece: Piece) -> Bool {
  claim result == any side: Side { @is_exposed_on(piece, side) }

  @is_exposed_on(piece, :top) or @is_exposed_on(piece, :bottom)
}

pub fn Board.exposed_sides(self, piece: Piece) -> List<Side> {
  Side.all.filter(side => @is_exposed_on(piece, side))
}

// The side that a pad or a bare via can be probed from, or failing that, seen from. `facing` wins a
// tie.
pub fn Board.best_side(self, place: Piece, facing: Side) -> Side {
  claim if @is_exposed(place) { @is_exposed_on(place, result) }

  sides = [facing, facing.opposite()]
  sides.first_where(side => @is_exposed_on(place, side))
    else sides.first_where(side => place.layers.has(@outer_layer(side)))
    else facing
}

// The indexes in `pieces` of those that are wanted.
pub fn Board.select(self, is_wanted: fn(Piece) -> Bool) -> List<Int> {
  var found = List<Int>()
  for at, piece in @pieces {
    if is_wanted(piece) { found.push(at) }
  }

  found
}

// The rectangle around all of the copper and parts, or none if there aren't any.
pub fn Board.bounds(self) -> Rect? {
  rects = @pieces.map(piece => piece.shape.bounds()) + @parts.map(part => part.body)
  var bounds = try rects.first()
  for rect in rects { bounds = bounds.including(rect) }
  bounds
}
