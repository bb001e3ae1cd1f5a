// Says why a node doesn't match.

must only panic explicitly

import ./syntax { Part }

// `part` is the piece of the selector that failed, as it was written, and `offset` is the byte
// where it starts in the text that was parsed. `node` is the one that it failed on, which may be
// an ancestor or a sibling of the one that was asked about.
pub data Mismatch<Node: Owned> { part: Text, offset: Size, node: Node, reason: Reason }

pub type Reason = failed_test | no_parent | no_earlier_sibling

Mismatch<Node: Owned> is Shown {
  fn text(self) -> Text {
    match @reason {
      :failed_test => "{@part} doesn't match"
      :no_parent => "there is no parent"
      :no_earlier_sibling => "there is no earlier sibling"
    }
  }
}

pub fn of<Node: Owned>(part: Part, take node: Node) -> Mismatch<Node> {
  reason: Reason = match part.step {
    :test(_) | :none_of(_) | :has(_) | :any_of(_, _) => :failed_test
    :follow(:parent | :ancestor) => :no_parent
    :follow(:previous_sibling | :earlier_sibling) => :no_earlier_sibling
  }

  Mismatch { part: part.text, offset: part.offset, node, reason }
}
