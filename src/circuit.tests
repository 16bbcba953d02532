import ./fixtures { load, pad, random_board }

fn are_connected(copper: Str) -> Bool {
  loaded = load("inner middle\npad A top round 0 0 1\npad B bottom round 10 0 1\n{copper}")
  loaded.connection(pad(loaded, "A")).has(pad(loaded, "B"))
}

const meeting_tracks = "track top 0.2 0 0 5 0\ntrack bottom 0.2 5 0 10 0\n"

test "tracks on different layers connect only through a plated hole" {
  expect not are_connected(meeting_tracks)
  expect are_connected(meeting_tracks + "via 5 0 0.6")
  expect are_connected(meeting_tracks + "pad J through round 5 0 1")
}

test "a connection follows blind vias through an inner layer" {
  expect not are_connected(meeting_tracks + "via 5 0 0.6 top middle")
  stairs = "via 4 0 0.6 top middle\ntrack middle 0.2 4 0 6 0\nvia 6 0 0.6 middle bottom"
  expect are_connected(meeting_tracks + stairs)
}

test "a gap of a nanometer is a gap" {
  expect are_connected(meeting_tracks + "via 5 0.4 0.6")
  expect not are_connected(meeting_tracks + "via 5 0.400001 0.6")
}

test "a part doesn't connect its pads" {
  loaded = load("part R1 top 1 0 4 2\npad R1.1 top rect 0 0 1 1\npad R1.2 top rect 2 0 1 1")
  expect loaded.connection(pad(loaded, "R1.1")).size == 1
}

test "a connection is what comparing every pair finds" (seed: u64) {
  loaded = load(random_board(seed))
  pieces = loaded.board.pieces
  var expected = Set.of([pad(loaded, "P0")]), size = 0
  while expected.size > size {
    size = expected.size
    for at, piece in pieces {
      if expected.any(member => pieces[member].joins(piece)) { expected.add(at) }
    }
  }

  expect loaded.connection(pad(loaded, "P0")) == expected
}
