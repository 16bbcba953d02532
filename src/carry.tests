// Hunts on generated boards, in which the marks move.
import random
import ./board_kinds { BoardKind }
import ./breaks { Break }
import ./fixtures { pad }

fn Hunt.moved_to(self, loaded: Circuit, from: Int, to: Int) -> Hunt {
  var moved = Hunt.between(loaded, from, to) else panic("the pads are connected")
  moved.carry_over(loaded, @measurements())
  moved
}

// Moves the hunt's ends among a connection's pads, whether or not the break parts them, and gives
// true readings in between. Returns how many were kept on moves that ended across the break.
fn check_moves(loaded: Circuit, start: Int, broken: Break, edit rng: random.Rng) -> Int {
  members = loaded.connection(start).keys()
  faces = members.flat_map(piece => faces_of(loaded, piece))
  var pads = members.filter(at => loaded.board.pieces[at].kind is :pad(_, _))
  if pads.size < 2 or faces.is_empty() { return 0 }

  // The lead always goes back to the same face of a pad, and a hidden pad is reached only there.
  leads = Map.of(pads, at => (at, rng.choice(contacts_of(loaded, at)) else panic("it has a face")))
  var search = Hunt.between(loaded, pads[0], pads[1]) else panic("the pads are connected")
  var kept = 0
  for _ in 0..8 {
    rng.shuffle(edit pads)
    (from, to) = [(pads[0], search.to), (search.from, pads[0]), (search.to, pads[0])][rng.below(3)]
    if from == to { continue }

    given = search.measurements()
    search = search.moved_to(loaded, from, to)
    expect given.filter(each => search.measurements().has(each)) == search.measurements()

    live = broken.live_from(loaded, leads[from])
    is_parted = (faces_of(loaded, to) + [leads[to]]).any(face => not live.has(face))
    if is_parted {
      expect search.shows(loaded, broken)
      kept += search.readings.size
    }

    for _ in 0..rng.below(4) {
      face = faces[rng.below(faces.size)]
      stop = search.stop_for(loaded, face.piece) else panic("it's exposed")
      fit = search.offer(Reading.at(loaded, stop, live.has(face)))
      if is_parted { expect fit != :conflict and search.shows(loaded, broken) }
    }
  }

  kept
}

fn check_moves_on(kind: BoardKind, seed: u64) -> Int {
  loaded = kind.generate(seed)
  var rng = random.new(seed)
  breaks.breaks_in(loaded, loaded.connection(pad(loaded, kind.start)).keys())
    .sum(broken => check_moves(loaded, pad(loaded, kind.start), broken, edit rng))
}

test "however the marks move, no reading is added, and true ones leave the break yellow or red" (
  seed: u64,
) {
  set_time_limit(120s)
  _ = check_moves_on(each(:bare_stairs, :bare_chain, :bare_crowded, :partly_hidden_stairs), seed)
}

test "generated moves keep many readings" {
  (kind, boards): (BoardKind, Int) =
    each((:bare_stairs, 5), (:bare_chain, 5), (:bare_crowded, 100), (:partly_hidden_stairs, 5))
  expect List.filled_by(boards, seed => check_moves_on(kind, u64(seed))).sum() > 100
}

// After a hunt with true readings, moves either end to each pad on its own side of the break, and
// counts from either. Returns how many moves there were.
fn check_nothing_is_lost(loaded: Circuit, begun: Hunt) -> Int {
  members = loaded.connection(begun.from).keys()
  var moves = 0
  for broken in breaks.breaks_in(loaded, members) {
    live = broken.live_from(loaded, contacts_of(loaded, begun.from)[0])
    if broken.harm is not :cut(_) or live.any(patch => patch.piece == begun.to) { continue }

    var search = copy begun
    while search.suggested_place() is some(asked) {
      search.record(loaded, live.has(faces_of(loaded, asked)[0]))
    }

    if search.readings.all(each => each.has_continuity) { continue }
    for moved in members {
      if loaded.board.pieces[moved].kind is not :pad(_, _) { continue }
      is_live = live.any(patch => patch.piece == moved)
      (near, far) = if is_live { (moved, begun.to) } else { (begun.from, moved) }
      for (from, to) in [(near, far), (far, near)] {
        after = search.moved_to(loaded, from, to)
        for each in search.readings {
          stop = after.stop_for(loaded, each.stop.place) else panic("it's exposed")
          has_continuity = each.has_continuity == (from == near)
          expect after.fit_of(Reading.at(loaded, stop, has_continuity)) == :known
        }

        moves += 1
      }
    }
  }

  moves
}

test "once a place has read as dead, no move on either side of the break loses a reading" {
  kind: BoardKind = each(:stairs, :chain)
  var moves = 0
  for seed in 0..10 {
    loaded = kind.generate(u64(seed))
    moves += check_nothing_is_lost(loaded, hunt_on(loaded))
  }

  expect moves > 1000
}

test "once a place has read as dead against a through pad, no move loses a reading" {
  var moves = 0
  for seed in 0..12 {
    loaded = BoardKind.partly_hidden_stairs.generate(u64(seed))
    (joint_names, end_names) = (["H10", "H20", "H30"], ["A", "B"])
    for from in loaded.board.select(piece => joint_names.any(name => piece.pad_name() == name)) {
      for end in end_names {
        begun = Hunt.between(loaded, from, pad(loaded, end)) else panic("the way is whole")
        moves += check_nothing_is_lost(loaded, begun)
      }
    }
  }

  expect moves > 1000
}

// Gives some true readings and then a mistaken one, moves an end or two among the pads that the
// break parts, and takes the mistake back. Returns whether it had been kept until then.
fn check_slip(loaded: Circuit, broken: Break, edit rng: random.Rng) -> Bool {
  var search = hunt_on(loaded)
  members = loaded.connection(search.from).keys()
  faces = members.flat_map(piece => faces_of(loaded, piece))
  pads = members.filter(at => loaded.board.pieces[at].kind is :pad(_, _))
  var live = broken.live_from(loaded, contacts_of(loaded, search.from)[0])
  if live.has(contacts_of(loaded, search.to)[0]) or faces.is_empty() { return false }

  for is_true in [true, true, true, false] {
    face = faces[rng.below(faces.size)]
    stop = search.stop_for(loaded, face.piece) else panic("it's exposed")
    fit = search.offer(Reading.at(loaded, stop, live.has(face) == is_true))
    if not is_true and fit is not :news { return false }
  }

  slip = search.measurements().last()
  for _ in 0..1 + rng.below(2) {
    from = pads[rng.below(pads.size)]
    live = broken.live_from(loaded, contacts_of(loaded, from)[0])
    dead = pads.filter(at => not live.has(contacts_of(loaded, at)[0]))
    to = if dead.has(search.to) { search.to } else { rng.choice(dead) else return false }
    search = search.moved_to(loaded, from, to)
  }

  if search.measurements().last() != slip { return false }
  search.undo_reading(loaded)
  expect search.shows(loaded, broken)
  true
}

fn check_slips_on(kind: BoardKind, seed: u64) -> Int {
  loaded = kind.generate(seed)
  var rng = random.new(seed)
  breaks.breaks_in(loaded, loaded.connection(pad(loaded, "A")).keys())
    .count(broken => check_slip(loaded, broken, edit rng))
}

test "once a mistake is taken back, the break is yellow or red, however the marks have moved" (
  seed: u64,
) {
  _ = check_slips_on(each(:partly_hidden_stairs, :chain), seed)
}

test "many generated mistakes outlast a move" {
  kind: BoardKind = each(:partly_hidden_stairs, :chain)
  expect List.filled_by(200, seed => check_slips_on(kind, u64(seed))).sum() > 100
}
