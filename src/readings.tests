// Hunts on generated boards, with the readings that a break there would give.
import random
import ./board_kinds { BoardKind }
import ./breaks { Connection, contacts_of, faces_of }
import ./chains { Chain, Damage }
import ./fixtures { load, pad }

// Plays a hunt with the readings that a meter would give on `damaged`, whose break is at `site`.
// Returns false if a pad bridges the break.
fn check_hunt(sound: Circuit, damaged: Circuit, site: geometry.Shape) -> Bool {
  live = damaged.connection(pad(damaged, "A"))
  if live.has(pad(damaged, "B")) { return false }

  var search = hunt_on(sound)
  readings = search.stops.map(stop => live.has(pad(damaged, name_of(sound, stop.place))))
  while search.suggestion() is some(at) { search.record(sound, readings[at]) }

  (good, bad) = search.suspect_stretch()
  suspect = search.route.legs_between(good.distance(), bad.distance())
  expect suspect.any(leg => leg.copper(sound).shape.touches(site))

  // No pad that was passed over had more to tell.
  for at, has_continuity in readings {
    expect search.fit_of(Reading.at(sound, search.stops[at], has_continuity)) == :known
  }

  true
}

test "wherever a track is cut, true readings lead to the cut" {
  var hunts = 0
  for seed in 0..60 {
    chain = Chain.random(u64(seed))
    sound = load(chain.text())
    for span in 0..chains.span_count {
      for step in 1..chains.steps_per_span - 1 {
        damage = Damage.cut(span, step)
        if check_hunt(sound, load(chain.text(damage)), chain.site_of(damage)) { hunts += 1 }
      }
    }
  }

  expect hunts > 2000
}

test "whichever via is cracked, true readings lead to it" {
  var hunts = 0
  for seed in 0..1000 {
    chain = Chain.random(u64(seed))
    sound = load(chain.text())
    for span in 1..chains.span_count {
      damage = Damage.crack(span)
      if check_hunt(sound, load(chain.text(damage)), chain.site_of(damage)) { hunts += 1 }
    }
  }

  expect hunts > 1000
}

// For each break that parts the two pads, even one in them, gives every true reading on their
// connection, from each face, in a random order and mixed with the suggested ones. Returns how many
// breaks there were.
fn check_own_readings(loaded: Circuit, begun: Hunt, seed: u64) -> Int {
  copper = Connection.of(loaded, begun.from)
  stops = Map.of(copper.pieces, piece => (piece, begun.stop_for(loaded, piece)))
  for piece, stop in stops { expect (stop is none) == faces_of(loaded, piece).is_empty() }

  var faces = copy copper.faces, rng = random.new(seed), hunts = 0
  for broken in copper.breaks {
    for lead in contacts_of(loaded, begun.from) {
      meter = broken.meter_at(loaded, lead)
      if contacts_of(loaded, begun.to).all(face => meter.beeps_at(face)) { continue }

      var search = copy begun
      rng.shuffle(edit faces)
      for face in faces {
        if rng.below(4) == 0 and search.suggestion() is not none { search.answer(loaded, meter) }

        stop = stops[face.piece] else panic("it's exposed")
        expect search.offer(Reading.at(loaded, stop, meter.beeps_at(face))) != :conflict
        expect search.shows(loaded, broken)
      }

      // Every place has been read, so the search is over, and a via is named if its faces differ.
      beeps = faces_of(loaded, broken.piece).map(face => meter.beeps_at(face))
      expect search.suggestion() is none
      expect (search.cracked_via() is not none) == (beeps.has(true) and beeps.has(false))
      hunts += 1
    }
  }

  hunts
}

// Hunts from each pad to one other on its connection.
fn hunts_on(loaded: Circuit, edit rng: random.Rng) -> List<Hunt> {
  pads = loaded.board.select(piece => piece.kind is :pad(_, _))
  pads.filter_map(from => {
    members = loaded.connection(from)
    Hunt.between(loaded, from, try rng.choice(pads.filter(to => to != from and members.has(to))))
  })
}

// A few hunts that begin or end at a through pad.
fn through_pad_hunts(loaded: Circuit, seed: u64) -> List<Hunt> {
  var rng = random.new(seed)
  var hunts = hunts_on(loaded, edit rng).filter(
    begun => [begun.from, begun.to].any(
      end => loaded.board.pieces[end].layers == loaded.board.all_layers()
    )
  )
  rng.shuffle(edit hunts)
  hunts.truncate(4)
  hunts
}

// The hunts that suit this kind of board.
fn hunts_for(kind: BoardKind, loaded: Circuit, seed: u64) -> List<Hunt> {
  ends: List<(Text, Text)> = match kind {
    :partly_hidden_stairs | :partly_hidden_crowded => return through_pad_hunts(loaded, seed)
    :bare_crowded => List.filled_by(11, at => ("P0", "P{at + 1}"))
    :stairs | :bare_stairs | :chain | :bare_chain => if seed % 2 == 0 {
      [("A", "B")]
    } else {
      [("B", "A")]
    }
  }

  ends.filter_map(((from, to)) => Hunt.between(loaded, pad(loaded, from), pad(loaded, to)))
}

fn check_readings_on(kind: BoardKind, seed: u64) -> Int {
  loaded = kind.generate(seed)
  hunts_for(kind, loaded, seed).sum(begun => check_own_readings(loaded, begun, seed))
}

test "true readings, wherever and in whatever order, fit and leave the break yellow or red" (
  seed: u64,
) {
  kind: BoardKind =
    each(:bare_stairs, :bare_chain, :bare_crowded, :partly_hidden_stairs, :partly_hidden_crowded)
  _ = check_readings_on(kind, seed)
}

test "generated boards have many breaks that part the marked pads" {
  (kind, boards): (BoardKind, Int) = each(
    (:bare_stairs, 150),
    (:bare_chain, 150),
    (:bare_crowded, 150),
    (:partly_hidden_stairs, 30),
    (:partly_hidden_crowded, 150),
  )
  expect List.filled_by(boards, seed => check_readings_on(kind, u64(seed))).sum() > 300
}

test "whatever the readings, only a suspect via with two exposed faces can read both ways" (
  seed: u64,
) {
  check_opposites(each(:partly_hidden_stairs, :partly_hidden_crowded), seed)
}

test "a suspect via can't read both ways once a through pad that overlaps it has read" {
  check_opposites(:partly_hidden_crowded, 36)
}

fn check_opposites(kind: BoardKind, seed: u64) {
  loaded = kind.generate(seed)
  var rng = random.new(seed)
  for begun in hunts_on(loaded, edit rng) {
    var search = copy begun, places = loaded.connection(search.from).keys()
    rng.shuffle(edit places)
    for place in places {
      stop = search.stop_for(loaded, place) else continue
      has_continuity = rng.below(2) == 0
      if search.offer(Reading.at(loaded, stop, has_continuity)) is :conflict { continue }

      fit = search.fit_of(Reading.at(loaded, stop, not has_continuity))

      // A pad that sits on a via may leave it suspect, and yet settle how it reads.
      is_settled =
        search.readings.any(each => each.stop.sits_on(loaded, place) and each.forces(stop))
      if search.suspect_vias(loaded).has(place)
          and faces_of(loaded, place).size == 2
          and not is_settled {
        // The marks being parted is a reading at each of them.
        is_given = place == if has_continuity { search.to } else { search.from }
        expect fit == if is_given { :known } else { :news }
      } else {
        expect fit == :conflict
      }
    }
  }
}
