// Hunts on generated boards, in which the marks move.
import random
import ./board_kinds { BoardKind }
import ./breaks { Break, Connection, Meter, contacts_of, faces_of }
import ./fixtures { pad }

fn Hunt.moved_to(self, loaded: Circuit, from: Int, to: Int) -> Hunt {
  var moved = Hunt.between(loaded, from, to) else panic("the pads are connected")
  moved.carry_over(loaded, @measurements())
  moved
}

fn Hunt.reading_at(self, loaded: Circuit, place: Int, has_continuity: Bool) -> Reading {
  Reading.at(loaded, @stop_for(loaded, place) else panic("it's exposed"), has_continuity)
}

// Presses Y or N at any exposed face, as the meter reads there, or by mistake the other way.
fn Hunt.probe_anywhere(
  edit self,
  loaded: Circuit,
  copper: Connection,
  meter: Meter,
  edit rng: random.Rng,
  is_true: Bool = true,
) -> Fit {
  face = copper.faces[rng.below(copper.faces.size)]
  @offer(@reading_at(loaded, face.piece, meter.beeps_at(face) == is_true))
}

// Moves the hunt's ends among a connection's pads, whether or not the break parts them, and gives
// true readings in between. Returns how many were kept on moves that ended across the break.
fn check_moves(loaded: Circuit, copper: Connection, broken: Break, edit rng: random.Rng) -> Int {
  var pads = copy copper.pads
  if pads.size < 2 or copper.faces.is_empty() { return 0 }

  // The lead always goes back to the same face of a pad, and a hidden pad is reached only there.
  leads = Map.of(pads, at => (at, rng.choice(contacts_of(loaded, at)) else panic("it has a face")))
  var search = Hunt.between(loaded, pads[0], pads[1]) else panic("the pads are connected")
  var kept = 0
  for _ in 0..8 {
    rng.shuffle(edit pads)
    (from, to) = [(pads[0], search.to), (search.from, pads[0]), (search.to, pads[0])][rng.below(3)]
    if from == to { continue }

    given = search.measurements()
    search = search.moved_to(loaded, from, to)
    expect given.filter(each => search.measurements().has(each)) == search.measurements()

    meter = broken.meter_at(loaded, leads[from])
    is_parted = (faces_of(loaded, to) + [leads[to]]).any(face => not meter.beeps_at(face))
    if is_parted {
      expect search.shows(loaded, broken)
      kept += search.readings.size
    }

    for _ in 0..rng.below(4) {
      fit = search.probe_anywhere(loaded, copper, meter, edit rng)
      if is_parted { expect fit != :conflict and search.shows(loaded, broken) }
    }
  }

  kept
}

fn check_moves_on(kind: BoardKind, seed: u64) -> Int {
  loaded = kind.generate(seed)
  var rng = random.new(seed)
  copper = Connection.of(loaded, pad(loaded, kind.start))
  copper.breaks.sum(broken => check_moves(loaded, copper, broken, edit rng))
}

test "however the marks move, no reading is added, and true ones leave the break yellow or red" (
  seed: u64,
) {
  set_time_limit(120s)
  _ = check_moves_on(each(:bare_stairs, :bare_chain, :bare_crowded, :partly_hidden_stairs), seed)
}

test "generated moves keep many readings" {
  (kind, boards): (BoardKind, Int) =
    each((:bare_stairs, 5), (:bare_chain, 5), (:bare_crowded, 100), (:partly_hidden_stairs, 5))
  expect List.filled_by(boards, seed => check_moves_on(kind, u64(seed))).sum() > 100
}

// After a hunt with true readings, moves either end to each pad on its own side of the break, and
// counts from either. Returns how many moves there were.
fn check_nothing_is_lost(loaded: Circuit, begun: Hunt) -> Int {
  copper = Connection.of(loaded, begun.from)
  var moves = 0
  for broken in copper.breaks {
    meter = broken.meter_on(loaded, begun.from)
    if broken.harm is not :cut(_) or meter.reaches_any_of(begun.to) { continue }

    var search = copy begun
    while search.suggestion() is not none { search.answer(loaded, meter) }
    if search.readings.all(each => each.has_continuity) { continue }
    for moved in copper.pads {
      is_live = meter.reaches_any_of(moved)
      (near, far) = if is_live { (moved, begun.to) } else { (begun.from, moved) }
      for (from, to) in [(near, far), (far, near)] {
        after = search.moved_to(loaded, from, to)
        for each in search.readings {
          has_continuity = each.has_continuity == (from == near)
          expect after.fit_of(after.reading_at(loaded, each.stop.place, has_continuity)) == :known
        }

        moves += 1
      }
    }
  }

  moves
}

test "once a place has read as dead, no move on either side of the break loses a reading" {
  kind: BoardKind = each(:stairs, :chain)
  var moves = 0
  for seed in 0..10 {
    loaded = kind.generate(u64(seed))
    moves += check_nothing_is_lost(loaded, hunt_on(loaded))
  }

  expect moves > 1000
}

test "once a place has read as dead against a through pad, no move loses a reading" {
  var moves = 0
  for seed in 0..12 {
    loaded = BoardKind.partly_hidden_stairs.generate(u64(seed))
    (joint_names, end_names) = (["H10", "H20", "H30"], ["A", "B"])
    for from in loaded.board.select(piece => joint_names.any(name => piece.pad_name() == name)) {
      for end in end_names {
        begun = Hunt.between(loaded, from, pad(loaded, end)) else panic("the way is whole")
        moves += check_nothing_is_lost(loaded, begun)
      }
    }
  }

  expect moves > 1000
}

// Gives some true readings and then a mistaken one, moves an end or two among the pads that the
// break parts, and takes the mistake back. Returns whether it had been kept until then.
fn check_slip(loaded: Circuit, copper: Connection, broken: Break, edit rng: random.Rng) -> Bool {
  var search = hunt_on(loaded)
  var meter = broken.meter_on(loaded, search.from)
  if meter.beeps_on(loaded, search.to) or copper.faces.is_empty() { return false }

  for is_true in [true, true, true, false] {
    fit = search.probe_anywhere(loaded, copper, meter, edit rng, is_true)
    if not is_true and fit is not :news { return false }
  }

  slip = search.measurements().last()
  for _ in 0..1 + rng.below(2) {
    from = copper.pads[rng.below(copper.pads.size)]
    meter = broken.meter_on(loaded, from)
    dead = copper.pads.filter(at => not meter.beeps_on(loaded, at))
    to = if dead.has(search.to) { search.to } else { rng.choice(dead) else return false }
    search = search.moved_to(loaded, from, to)
  }

  if search.measurements().last() != slip { return false }
  search.undo_reading(loaded)
  expect search.shows(loaded, broken)
  true
}

fn check_slips_on(kind: BoardKind, seed: u64) -> Int {
  loaded = kind.generate(seed)
  var rng = random.new(seed)
  copper = Connection.of(loaded, pad(loaded, kind.start))
  copper.breaks.count(broken => check_slip(loaded, copper, broken, edit rng))
}

test "once a mistake is taken back, the break is yellow or red, however the marks have moved" (
  seed: u64,
) {
  _ = check_slips_on(each(:partly_hidden_stairs, :chain), seed)
}

test "many generated mistakes outlast a move" {
  kind: BoardKind = each(:partly_hidden_stairs, :chain)
  expect List.filled_by(200, seed => check_slips_on(kind, u64(seed))).sum() > 100
}
