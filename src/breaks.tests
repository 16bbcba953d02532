// A model of what a meter reads on a board with one break. It knows nothing of routes.
import graph
import ./circuit { Circuit }
import ./geometry { Point, Segment, Shape }

// A cut is a hairline across a track. A crack parts a barrel just below a layer, and a failed joint
// parts it from one layer alone.
pub type Harm = cut(Point) | crack(layer: Int) | joint(layer: Int)
pub data Break { piece: Int, harm: Harm }

// A piece's copper on one layer. A cut track has two halves.
pub data Patch { piece: Int, layer: Int, is_second_half: Bool = false }

// Breaks in each of the pieces, with several cuts along a track.
pub fn breaks_in(loaded: Circuit, pieces: [Int]) -> List<Break> {
  var harms = List<Break>()
  for piece in pieces {
    copper = loaded.board.pieces[piece]
    if copper.track() is some((line, _)) {
      for share in [1, 4, 7, 9, 12, 15] {
        harms.push(Break { piece, harm: :cut(line.point_after(line.length() * share / 16)) })
      }
    }

    for layer in copper.layers.first..copper.layers.last {
      harms.push(Break { piece, harm: :crack(layer) })
      if layer > copper.layers.first { harms.push(Break { piece, harm: :joint(layer) }) }
    }
  }

  harms
}

fn Break.shape_of(self, loaded: Circuit, patch: Patch) -> Shape {
  copper = loaded.board.pieces[patch.piece]
  if patch.piece == @piece and @harm is :cut(start) and copper.track() is some((line, radius)) {
    :stroke(
      Segment { start, end: if patch.is_second_half { line.end } else { line.start } },
      radius,
    )
  } else {
    copper.shape
  }
}

fn Break.parts_layers(self, piece: Int, one: Int, other: Int) -> Bool {
  piece == @piece and match @harm {
    :cut(_) => false
    :crack(layer) => (one <= layer) != (other <= layer)
    :joint(layer) => one == layer or other == layer
  }
}

fn Break.neighbors(self, loaded: Circuit, patch: Patch) -> List<Patch> {
  var found = List<Patch>()
  layers = loaded.board.pieces[patch.piece].layers
  for layer in layers.first..=layers.last {
    if not @parts_layers(patch.piece, patch.layer, layer) { found.push(Patch { ..patch, layer }) }
  }

  for piece in loaded.contacts[patch.piece] {
    if not loaded.board.pieces[piece].layers.has(patch.layer) { continue }
    for is_second_half in [false, true] {
      if is_second_half and not (piece == @piece and @harm is :cut(_)) { continue }
      other = Patch { piece, layer: patch.layer, is_second_half }
      if @shape_of(loaded, patch).touches(@shape_of(loaded, other)) { found.push(other) }
    }
  }

  found
}

// The copper that still has continuity to the face that the meter's lead is on.
pub fn Break.live_from(self, loaded: Circuit, lead: Patch) -> Set<Patch> {
  graph.reachable([lead], patch => @neighbors(loaded, patch))
}
