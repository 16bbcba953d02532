// A model of what a meter reads on a board with one break. It knows nothing of routes.
import graph
import ./board { Side }
import ./circuit { Circuit }
import ./geometry { Point, Segment, Shape }

// A cut is a hairline across a track. A crack parts a barrel just below a layer, and a failed joint
// parts it from one layer alone.
pub type Harm = cut(Point) | crack(layer: Int) | joint(layer: Int)
pub data Break { piece: Int, harm: Harm }

// A piece's copper on one layer. A cut track has two halves.
pub data Patch { piece: Int, layer: Int, is_second_half: Bool = false }

// The faces from which a probe can touch a piece.
pub fn faces_of(loaded: Circuit, piece: Int) -> List<Patch> {
  listed = loaded.board
  Side.all
    .filter(side => listed.is_exposed_on(listed.pieces[piece], side))
    .map(side => Patch { piece, layer: listed.outer_layer(side) })
}

// Where a meter could be on a marked pad. If it's hidden, that's either end of it.
pub fn contacts_of(loaded: Circuit, piece: Int) -> List<Patch> {
  (faces, layers) = (faces_of(loaded, piece), loaded.board.pieces[piece].layers)
  if not faces.is_empty() { return faces }
  Set.of([layers.first, layers.last]).map(layer => Patch { piece, layer })
}

// A connection's pieces, the pads and the exposed faces among them, and the breaks to try in it.
pub data Connection { pieces: List<Int>, pads: List<Int>, faces: List<Patch>, breaks: List<Break> }

pub fn Connection.of(loaded: Circuit, start: Int) -> Connection {
  pieces = loaded.connection(start).keys()
  Connection {
    pads: pieces.filter(piece => loaded.board.pieces[piece].kind is :pad(_, _)),
    faces: pieces.flat_map(piece => faces_of(loaded, piece)),
    breaks: breaks_in(loaded, pieces),
    pieces,
  }
}

// Breaks in each of the pieces, with several cuts along a track.
fn breaks_in(loaded: Circuit, pieces: [Int]) -> List<Break> {
  var harms = List<Break>()
  for piece in pieces {
    copper = loaded.board.pieces[piece]
    if copper.track() is some((line, _)) {
      for share in [1, 4, 7, 9, 12, 15] {
        harms.push(Break { piece, harm: :cut(line.point_after(line.length() * share / 16)) })
      }
    }

    for layer in copper.layers.first..copper.layers.last {
      harms.push(Break { piece, harm: :crack(layer) })
      if layer > copper.layers.first { harms.push(Break { piece, harm: :joint(layer) }) }
    }
  }

  harms
}

fn Break.shape_of(self, loaded: Circuit, patch: Patch) -> Shape {
  copper = loaded.board.pieces[patch.piece]
  if patch.piece == @piece and @harm is :cut(start) and copper.track() is some((line, radius)) {
    :stroke(
      Segment { start, end: if patch.is_second_half { line.end } else { line.start } },
      radius,
    )
  } else {
    copper.shape
  }
}

fn Break.parts_layers(self, piece: Int, one: Int, other: Int) -> Bool {
  piece == @piece and match @harm {
    :cut(_) => false
    :crack(layer) => (one <= layer) != (other <= layer)
    :joint(layer) => one == layer or other == layer
  }
}

fn Break.neighbors(self, loaded: Circuit, patch: Patch) -> List<Patch> {
  var found = List<Patch>()
  layers = loaded.board.pieces[patch.piece].layers
  for layer in layers.first..=layers.last {
    if not @parts_layers(patch.piece, patch.layer, layer) { found.push(Patch { ..patch, layer }) }
  }

  for piece in loaded.contacts[patch.piece] {
    if not loaded.board.pieces[piece].layers.has(patch.layer) { continue }
    for is_second_half in [false, true] {
      if is_second_half and not (piece == @piece and @harm is :cut(_)) { continue }
      other = Patch { piece, layer: patch.layer, is_second_half }
      if @shape_of(loaded, patch).touches(@shape_of(loaded, other)) { found.push(other) }
    }
  }

  found
}

// `live` is the copper that still has continuity to the face that the meter's lead is on.
pub type Meter { live: Set<Patch> }

pub fn Break.meter_at(self, loaded: Circuit, lead: Patch) -> Meter {
  Meter { live: graph.reachable([lead], patch => @neighbors(loaded, patch)) }
}

// A meter whose lead is on the pad's first contact.
pub fn Break.meter_on(self, loaded: Circuit, pad: Int) -> Meter {
  @meter_at(loaded, contacts_of(loaded, pad)[0])
}

pub fn Meter.beeps_at(self, face: Patch) -> Bool { @live.has(face) }

// Whether it beeps at the place's first contact.
pub fn Meter.beeps_on(self, loaded: Circuit, place: Int) -> Bool {
  @beeps_at(contacts_of(loaded, place)[0])
}

pub fn Meter.reaches_any_of(self, piece: Int) -> Bool { @live.any(patch => patch.piece == piece) }
