// The helpers here also serve the tests of hunt's parts.
import ./board { Side }
import ./breaks { Break, Patch }
import ./fixtures { load, pad }

const straight = "pad A top round 0 0 1\npad B top round 40 0 1\ntrack top 0.2 0 0 40 0\n"

fn hunt_on(loaded: Circuit) -> Hunt {
  Hunt.between(loaded, pad(loaded, "A"), pad(loaded, "B")) else panic("A and B aren't connected")
}

fn name_of(loaded: Circuit, piece: Int) -> Text {
  :pad(name, _) = loaded.board.pieces[piece].kind else return "via"
  name
}

fn suggested(text: Str) -> Text? {
  loaded = load(text)
  name_of(loaded, try hunt_on(loaded).suggested_place())
}

// A pad every 2 mm, from X2 to X38.
fn dotted_track() -> Circuit {
  var text: Text = straight
  for x in 2..40 by 2 { text.add("pad X{x} top round {x} 0 1\n") }
  load(text)
}

test "readings can be taken back, the latest first" {
  loaded = dotted_track()
  begun = hunt_on(loaded)
  var search = copy begun
  search.record(loaded, true)
  after_one = search
  search.record(loaded, false)
  search.undo_reading(loaded)
  expect search == after_one
  search.undo_reading(loaded)
  expect search == begun and not search.has_readings()
}

fn Hunt.shows(self, loaded: Circuit, broken: Break) -> Bool {
  :cut(site) = broken.harm else return @suspect_vias(loaded).has(broken.piece)
  @suspect_legs().any(leg => leg.piece == broken.piece and leg.line.distance_to(site) <= 2)
}

// The faces from which a probe can touch a piece.
fn faces_of(loaded: Circuit, piece: Int) -> List<Patch> {
  listed = loaded.board
  Side.all
    .filter(side => listed.is_exposed_on(listed.pieces[piece], side))
    .map(side => Patch { piece, layer: listed.outer_layer(side) })
}

// Where a meter could be on a marked pad. If it's hidden, that's either end of it.
fn contacts_of(loaded: Circuit, piece: Int) -> List<Patch> {
  (faces, layers) = (faces_of(loaded, piece), loaded.board.pieces[piece].layers)
  if not faces.is_empty() { return faces }
  Set.of([layers.first, layers.last]).map(layer => Patch { piece, layer })
}
