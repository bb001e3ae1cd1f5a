// Where a search stands, and where it goes back to when a step fails.
//
// Trying every combination of ancestors and siblings could take exponential time. But a nearer
// candidate has all the ancestors, or all the earlier siblings, that a farther one has. So once the
// next search of the same kind has begun, going back to an older one can't help, and only the
// latest of each kind is kept.

must only panic explicitly

import ./candidate { Attempt }
import ./syntax { Step }

// A search is resumed by following its relation again, from the candidate that failed.
pub data Progress<Node: Owned + Copy> {
  now: Attempt<Node>,
  sibling_search: Attempt<Node>? = none,
  ancestor_search: Attempt<Node>? = none,
}

// The current part's step has led to `node`.
pub fn Progress.advanced(take self, step: Step, node: Node) -> Progress<Node> {
  require @now.part < Size.largest()

  now = Attempt { part: @now.part + 1, node }
  match step {
    :follow(:ancestor) => Progress { now, ancestor_search: Attempt { part: @now.part, node } }
    // The other siblings would only lead to this parent again.
    :follow(:parent) => Progress { now, ancestor_search: @ancestor_search }
    :follow(:earlier_sibling) => Progress {
      ..self,
      now,
      sibling_search: Attempt { part: @now.part, node },
    }
    :follow(:previous_sibling) | :test(_) | :none_of(_) | :has(_) | :any_of(_, _) => Progress {
      ..self,
      now,
    }
  }
}

// Returns the search that `step` has just moved on, if no other is waiting. Then the outcome
// depends on its candidate alone, and not on where the search began.
pub fn Progress.deciding_search(self, step: Step) -> Attempt<Node>? {
  match step {
    :follow(:ancestor) => @ancestor_search
    :follow(:earlier_sibling) if @ancestor_search is none => @sibling_search
    else => none
  }
}

// The current part's step has failed. Returns none if there's nothing left to try.
pub fn Progress.backtracked(take self) -> Progress<Node>? {
  @now = @sibling_search.take() else try @ancestor_search.take()
  self
}
