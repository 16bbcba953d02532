// The viewer's state, and what the user can do to it. This module draws nothing.
import ./board { Board, Kind, Piece, Side }
import ./camera { Camera, Screen }
import ./circuit { Circuit, is_connection }
import ./geometry { Point, Rect }
import ./hunt { Hunt, Reading, is_probe_point }

const no_probe = "There's no pad to probe."

pub table Mark | letter: Str {
  a            | "A"
  b            | "B"
}

// Where to put the probe. A place is a pad or a bare via.
pub data Probe { place: Int, side: Side, spot: Point }

data Visit { place: Int, spot: Point }

pub type App {
  pub readonly circuit: Frozen<Circuit>,
  pub readonly outline: Rect,  // the edge of the board
  pub camera: Camera,
  pub readonly layer: Size = 0,  // the one that's drawn in front
  pub readonly lit: Set<Int> = Set(),
  pub readonly marks: Map<Mark, Int> = Map(),
  pub readonly hunt: Hunt? = none,  // for the break between the marks, if they're connected
  visited: Visit? = none,           // where the cursor last jumped to
  pub query: Text? = none,          // a name that's being typed
  pub notice: Text? = none,         // why the last key did nothing, or what it kept
  pub shows_help: Bool = false,
}
  // The light is out, or it's on one whole connection.
  claim @lit.is_empty() or any start in @lit { is_connection(@circuit.board.pieces, @lit, start) }

  // The marks are on two different pads.
  claim every _, pad in @marks { @circuit.board.pieces.get(pad)?.kind is some(:pad(_, _)) }
  claim @marks.get(:a) is none or @marks.get(:a) != @marks.get(:b)

  claim if @hunt is some(search) { search.follows_copper(@circuit.value) }
  claim if @hunt is some(search) {
    @marks.get(:a) is some(a)
      and @marks.get(:b) is some(b)
      and runs_between(search, @circuit.board, a, b)
  }

  // Two marks are left with no hunt only if the connection of one lacks the other.
  claim if @hunt is none and @marks.get(:a) is some(a) and @marks.get(:b) is some(b) {
    are_apart(@circuit.board.pieces, a, b) or are_apart(@circuit.board.pieces, b, a)
  }

spec fn are_apart(pieces: [Piece], start: Int, other: Int) -> Bool {
  any members: Set<Int> {
    is_connection(pieces, members, start) and not members.has(other)
  }
}

// A hunt starts at A, unless B alone is exposed.
spec fn runs_between(search: Hunt, listed: Board, a: Int, b: Int) -> Bool {
  if is_exposed_pad(listed, a) or not is_exposed_pad(listed, b) {
    search.from == a and search.to == b
  } else {
    search.from == b and search.to == a
  }
}

spec fn is_exposed_pad(listed: Board, pad: Int) -> Bool {
  listed.pieces.get(pad) is some(piece) and listed.is_exposed(piece)
}

// Returns none for a board with nothing on it.
pub fn App.of(take loaded: Circuit) -> App? {
  bounds = try loaded.board.bounds()
  outline = bounds.grown(max(bounds.width(), bounds.height()) / 40)

  // The view gives the real size before it draws anything.
  view = Camera.new(outline, Screen { columns: 80, rows: 20 })
  App { circuit: Frozen.of(loaded), outline, camera: view }
}

pub fn App.board(self) -> read Board { @circuit.board }

pub fn App.piece(self, at: Int) -> read Piece { @circuit.board.pieces[at] }

pub fn App.flip(edit self) {
  claim @camera.side != old @camera.side
  claim @camera.cursor == old @camera.cursor
  claim @lit == old @lit and @marks == old @marks and @hunt == old @hunt

  @camera.flip()
  @layer = @board().outer_layer(@camera.side)

  // A via is turned over to read its other face, so a pad in the same cell mustn't take the cursor.
  keeps_visit = @visited is some(visit)
    and @piece(visit.place).kind is :via(_)
    and @piece(visit.place).layers.has(@layer)
  if not keeps_visit { @visited = none }
}

// Brings the next layer down to the front, counting from the side that's in view.
pub fn App.next_layer(edit self) {
  step = if @camera.side is :top { 1 } else { -1 }
  @layer = (@layer + step).floor_mod(@board().layer_names().size)
  @visited = none
}

table picking_order(kind: Kind) -> Int {
  :pad(_, _) => 0
  :via(_)    => 1
  :track     => 2
}

// The copper that the cursor's cell shows. If there's a choice, the front layer comes first, then
// pads before vias before tracks, and then whatever is at the cursor's exact spot.
pub fn App.piece_at_cursor(self) -> Int? {
  // A jump can reach a place even if another lies exactly over it.
  if @visited is some(visit) and visit.spot == @camera.cursor { return visit.place }

  cell = @camera.under_cursor()
  shown = @board().select(piece => piece.shape.touches(:rect(cell)))
  shown.min_by(at => {
    piece = @piece(at)
    is_behind = not piece.layers.has(@layer)
    is_beside = not piece.shape.touches(geometry.disc(@camera.cursor, 0))
    (
      is_behind,
      picking_order(piece.kind),
      is_beside,
      piece.shape.center().distance_to(@camera.cursor),
    )
  })
}

// Lights the connection at the cursor. Over bare board, it puts the light out.
pub fn App.light(edit self) {
  claim if (old self).piece_at_cursor() is some(start) {
    is_connection(@circuit.board.pieces, @lit, start)
  } else {
    @lit.is_empty()
  }

  @lit = if @piece_at_cursor() is some(at) { @circuit.connection(at) } else { Set() }
}

fn App.visit(edit self, place: Int, spot: Point) {
  @camera.jump_to(spot)
  @visited = Visit { place, spot }
}

// Visits a place, and turns the board over if that gives a better view of it.
fn App.turn_to(edit self, place: Int, spot: Point) {
  if @board().best_side(@piece(place), @camera.side) != @camera.side { @flip() }
  layers = @piece(place).layers
  if not layers.has(@layer) { @layer = layers.first }
  @visit(place, spot)
}

// Visits the next pad to the right on the screen, or to the left, and starts again at the far edge.
// It keeps to the lit pads, if there are several.
pub fn App.visit_next_pad(edit self, is_rightward: Bool) {
  var pads = @board().select(piece => piece.kind is :pad(_, _))
  if pads.count(pad => @lit.has(pad)) > 1 { pads.retain(pad => @lit.has(pad)) }

  sign = @camera.x_direction() * if is_rightward { 1 } else { -1 }
  here = tab_order(@camera.cursor, @piece_at_cursor() else -1, sign)
  ordered = pads.map(pad => (tab_order(@piece(pad).shape.center(), pad, sign), pad))
  if ordered.min_by(((order, _)) => (order <= here, order)) is some((_, next)) {
    @visit(next, @piece(next).shape.center())
  }
}

fn tab_order(point: Point, piece: Int, sign: Int) -> (Int, Int, Int) {
  (sign * point.x, sign * point.y, sign * piece)
}

// Goes to the pad or part with this name. Its case matters only if that tells two names apart.
pub fn App.find(edit self, name: Str) {
  if @go_to_named(known => known == name)
      or @go_to_named(known => known.equals_no_case_ascii(name)) {
    return
  }

  @notice = "No pad or part is named {name}."
}

fn App.go_to_named(edit self, matches: fn(Str) -> Bool) -> Bool {
  if @board().pieces.find_where(piece => piece.pad_name() is some(name) and matches(name))
      is some(pad) {
    @turn_to(pad, @piece(pad).shape.center())
    return true
  }

  part = @board().parts.first_where(each => matches(each.name)) else return false
  if part.side != @camera.side { @flip() }
  @camera.jump_to(part.body.center())
  true
}

fn App.pad_at_cursor(self) -> Int? {
  at = try @piece_at_cursor()
  if @piece(at).kind is :pad(_, _) { at } else { none }
}

// Marks the pad at the cursor and lights its connection. With both marks set, the hunt begins,
// and goes on from the readings of the one before.
pub fn App.mark(edit self, mark: Mark) {
  claim if (old self).pad_at_cursor() is some(chosen) and not (old @marks).values().has(chosen) {
    @marks.get(mark) == chosen
      and is_connection(@circuit.board.pieces, @lit, chosen)
      and if @hunt is some(search) and (old @hunt)?.has_readings() != true { search.is_fresh() }
  } else {
    identical(self, App { ..old self, notice: @notice })
  }

  // It never adds a reading at a place where none was given.
  claim if @hunt is some(search) {
    every reading in search.readings {
      old @hunt is some(earlier)
        and any given in earlier.readings { given.stop.place == reading.stop.place }
    }
  }

  claim every other: Mark {
    other == mark or @marks.get(other) == (old @marks).get(other)
  }

  pad = @pad_at_cursor() else {
    @notice = "Only a pad can be marked. Tab goes to the next one."
    return
  }

  if @marks.any((_, marked) => marked == pad) {
    @notice = "That pad is already marked."
    return
  }

  @marks[mark] = pad
  @lit = @circuit.connection(pad)
  if @marks.get(:a) is some(a) and @marks.get(:b) is some(b) {
    var begun = begin_hunt(@circuit.value, a, b)
    if edit begun is some(search) and @hunt is some(earlier) and earlier.has_readings() {
      search.carry_over(@circuit.value, earlier.measurements())
      @notice = kept_notice(search, earlier.readings.size)
    }

    @hunt = begun
  }
}

fn kept_notice(search: Hunt, judged: Int) -> Text {
  "Readings kept: {search.readings.size} of {judged}."
}

fn begin_hunt(loaded: Circuit, a: Int, b: Int) -> Hunt? {
  listed = loaded.board

  // The meter's other lead stays on the start of the route, so that should be exposed too.
  starts_at_b = listed.is_exposed(listed.pieces[b]) and not listed.is_exposed(listed.pieces[a])
  (from, to) = if starts_at_b { (b, a) } else { (a, b) }
  Hunt.between(loaded, from, to)
}

pub fn App.clear(edit self) { (@marks, @hunt, @lit) = (Map(), none, Set()) }

pub fn App.probe(self) -> Probe? {
  claim (result is not none) == (@hunt is some(search) and search.has_stop_to_try())

  // The spot is clear on the side that the user is sent to, and the route passes its place.
  claim if result is some(next) {
    @board().spot_on(@piece(next.place), next.side) == next.spot
      and @hunt is some(search)
      and is_probe_point(@circuit.value, search.route, next.place)
  }

  // It's the one nearest to halfway.
  claim if @hunt is some(search) { result?.place == search.suggested_place() }

  // The user is never made to flip the board for a place that she can reach from this side.
  claim if result is some(next) and @board().is_exposed_on(@piece(next.place), @camera.side) {
    next.side == @camera.side
  }

  place = try (try @hunt).suggested_place()
  side = @board().best_side(@piece(place), @camera.side)
  spot = @board().spot_on(@piece(place), side) else panic("a stop is exposed")
  Probe { place, side, spot }
}

pub fn App.go_to_probe(edit self) {
  claim if (old self).probe() is some(offered) {
    @camera.side == offered.side
      and @camera.cursor == offered.spot
      and @piece(offered.place).layers.has(@layer)
  }

  if @probe() is some(next) { @turn_to(next.place, next.spot) } else { @notice = no_probe }
}

pub fn App.record_reading(edit self, has_continuity: Bool) {
  claim if old @hunt is some(before) and before.suggestion() is some(probed) {
    reading = Reading.at(@circuit.value, before.stops[probed], has_continuity)
    @hunt is some(search) and search.is_after_reading(before, reading)
  } else {
    @hunt == old @hunt
  }

  if edit @hunt is some(search) and search.suggestion() is not none {
    search.record(@circuit.value, has_continuity)
  } else {
    @notice = no_probe
  }
}

fn App.stop_at_cursor(self) -> hunt.Stop? {
  (try @hunt).stop_for(@circuit.value, try @piece_at_cursor())
}

pub fn App.record_at_cursor(edit self, has_continuity: Bool) {
  claim if (old self).stop_at_cursor() is some(stop)
      and old @hunt is some(before)
      and before.fit_of(Reading.at(@circuit.value, stop, has_continuity)) is :news {
    reading = Reading.at(@circuit.value, stop, has_continuity)
    @hunt is some(search) and search.is_after_reading(before, reading)
  } else {
    @hunt == old @hunt and @notice is not none
  }

  if @stop_at_cursor() is some(stop) and edit @hunt is some(search) {
    match search.offer(Reading.at(@circuit.value, stop, has_continuity)) {
      :news => {}
      :known => @notice = "That's already known."
      :conflict => @notice = "That doesn't fit one break on the route."
    }
  } else {
    @notice = "Y and N need a hunt, and an exposed pad or bare via on its connection."
  }
}

pub fn App.undo_reading(edit self) {
  if edit @hunt is some(search) and search.has_readings() {
    older = search.readings.size - 1
    search.undo_reading(@circuit.value)
    if search.readings.size < older { @notice = kept_notice(search, older) }
  } else {
    @notice = "There's no reading to take back."
  }
}
