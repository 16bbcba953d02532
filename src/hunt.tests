// The helpers here also serve the tests of hunt's parts.
import ./breaks { Break, Meter }
import ./fixtures { load, pad }

const straight = "pad A top round 0 0 1\npad B top round 40 0 1\ntrack top 0.2 0 0 40 0\n"

fn hunt_on(loaded: Circuit) -> Hunt {
  Hunt.between(loaded, pad(loaded, "A"), pad(loaded, "B")) else panic("A and B aren't connected")
}

fn name_of(loaded: Circuit, piece: Int) -> Text {
  :pad(name, _) = loaded.board.pieces[piece].kind else return "via"
  name
}

fn suggested(text: Str) -> Text? {
  loaded = load(text)
  name_of(loaded, try hunt_on(loaded).suggested_place())
}

// A pad every 2 mm, from X2 to X38.
fn dotted_track() -> Circuit {
  var text: Text = straight
  for x in 2..40 by 2 { text.add("pad X{x} top round {x} 0 1\n") }
  load(text)
}

test "readings can be taken back, the latest first" {
  loaded = dotted_track()
  begun = hunt_on(loaded)
  var search = copy begun
  search.record(loaded, true)
  after_one = search
  search.record(loaded, false)
  search.undo_reading(loaded)
  expect search == after_one
  search.undo_reading(loaded)
  expect search == begun and not search.has_readings()
}

// Whether the break is yellow or red.
fn Hunt.shows(self, loaded: Circuit, broken: Break) -> Bool {
  :cut(site) = broken.harm else return @suspect_vias(loaded).has(broken.piece)
  @suspect_legs().any(leg => leg.piece == broken.piece and leg.line.distance_to(site) <= 2)
}

// Presses y or n, as the meter reads at the suggested place.
fn Hunt.answer(edit self, loaded: Circuit, meter: Meter) {
  asked = @suggested_place() else panic("a stop is in doubt")
  @record(loaded, meter.beeps_on(loaded, asked))
}
