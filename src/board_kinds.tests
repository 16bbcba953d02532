// The kinds of generated board that hunts are tried on.
import ./chains { Chain }
import ./circuit { Circuit }
import ./fixtures { load, random_board, with_bare_vias, with_hidden_faces }
import ./stairs { Stairs }

// On a bare board, every via is bare. A partly hidden one is bare too, but its vias and through
// pads have both faces exposed, or one, or neither. `start` names a pad that a hunt can begin at.
pub table BoardKind     | start: Str {
  stairs                | "A"
  bare_stairs           | "A"
  partly_hidden_stairs  | "A"
  chain                 | "A"
  bare_chain            | "A"
  bare_crowded          | "P0"
  partly_hidden_crowded | "P0"
}

pub fn BoardKind.generate(self, seed: u64) -> Circuit {
  match self {
    :stairs => load(branching_stairs(seed))
    :bare_stairs => load_bare(branching_stairs(seed))
    :partly_hidden_stairs => with_hidden_faces(load_bare(branching_stairs(seed)), seed)
    :chain => load(Chain.random(seed).text())
    :bare_chain => load_bare(Chain.random(seed).text())
    :bare_crowded => load_bare(random_board(seed))
    :partly_hidden_crowded => with_hidden_faces(load_bare(random_board(seed)), seed)
  }
}

fn branching_stairs(seed: u64) -> Text { Stairs.random(seed).with_branches(seed) }

fn load_bare(text: Str) -> Circuit { load(with_bare_vias(text)) }
