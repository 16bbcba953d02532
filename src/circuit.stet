// Works out from a board's shapes what touches what, and follows that to a whole connection.
import graph
import ./board { Board, Piece }

// A piece is known by its index in `board.pieces`, and `contacts` lists the pieces that each
// one joins.
pub type Circuit { pub readonly board: Board, pub readonly contacts: List<List<Int>> }
  claim @contacts.size == @board.pieces.size
  claim are_all_real(@contacts, @board.pieces)
  claim are_all_listed(@contacts, @board.pieces, @board.pieces.size)

spec fn are_all_real(contacts: [List<Int>], pieces: [Piece]) -> Bool {
  every a in 0..pieces.size {
    every b in contacts[a] {
      0 <= b < pieces.size and b != a and pieces[a].joins(pieces[b])
    }
  }
}

// Whether each contact of the first `count` pieces is listed at both of its ends.
spec fn are_all_listed(contacts: [List<Int>], pieces: [Piece], count: Int) -> Bool {
  every a in 0..count {
    every b in a + 1..pieces.size {
      if pieces[a].joins(pieces[b]) { contacts[a].has(b) and contacts[b].has(a) }
    }
  }
}

fn left_edge(piece: Piece) -> Int { piece.shape.bounds().low.x }

// Sweeps from left to right, and compares each piece only with those that begin before it ends.
fn find_contacts(pieces: [Piece]) -> List<List<Int>> {
  proved require every b in 0..pieces.size {
    every a in 0..b { left_edge(pieces[a]) <= left_edge(pieces[b]) }
  }

  claim result.size == pieces.size
  claim are_all_real(result, pieces) and are_all_listed(result, pieces, pieces.size)

  bounds = pieces.map(piece => piece.shape.bounds())
  var contacts = List.filled(pieces.size, List<Int>())
  for a in 0..pieces.size {
    invariant contacts.size == pieces.size
    invariant are_all_real(contacts, pieces)
    invariant are_all_listed(contacts, pieces, a)

    for b in a + 1..pieces.size {
      invariant contacts.size == pieces.size
      invariant are_all_real(contacts, pieces)
      invariant are_all_listed(contacts, pieces, a)
      invariant every seen in a + 1..b {
        if pieces[a].joins(pieces[seen]) { contacts[a].has(seen) and contacts[seen].has(a) }
      }

      proof board.joining_is_mutual(pieces[a], pieces[b])
      if bounds[b].low.x > bounds[a].high.x { break }
      if bounds[a].overlaps(bounds[b]) and pieces[a].joins(pieces[b]) {
        contacts[a].push(b)
        contacts[b].push(a)
      }
    }
  }

  contacts
}

// The circuit has the board's pieces in order from left to right.
pub fn Circuit.new(take listed: Board) -> Circuit {
  claim is_permutation(result.board.pieces, (old listed).pieces)
  claim result.board.parts == (old listed).parts
  claim result.board.inner_layers == (old listed).inner_layers

  listed.pieces.sort_by_int(left_edge)
  Circuit { contacts: find_contacts(listed.pieces), board: listed }
}

pub fn Circuit.are_joined(self, a: Int, b: Int) -> Bool { @board.pieces[a].joins(@board.pieces[b]) }

// Whether `members` is all the copper that's connected to `start`, and no more.
pub spec fn is_connection(pieces: [Piece], members: Set<Int>, start: Int) -> Bool {
  if not members.has(start) { return false }
  if not every member in members { 0 <= member < pieces.size } { return false }

  // Nothing is left out: whatever joins a member is a member.
  is_whole = every member in members {
    every other in 0..pieces.size {
      if pieces[member].joins(pieces[other]) { members.has(other) }
    }
  }

  // Nothing is added: each member joins an earlier one, and so on back to the start.
  is_whole and every at, member in members.keys() {
    member == start
      or any earlier in 0..at { pieces[members.keys()[earlier]].joins(pieces[member]) }
  }
}

// All the copper that's connected to `start`, on every layer.
pub fn Circuit.connection(self, start: Int) -> Set<Int> {
  require 0 <= start < @board.pieces.size
  claim is_connection(@board.pieces, result, start)

  members = graph.reachable([start], piece => @contacts[piece])

  // Without this step, the proof takes over a minute.
  prove every at in 0..members.size { 0 <= members.keys()[at] < @board.pieces.size }
  members
}
