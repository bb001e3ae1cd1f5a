// Where in a selector a node is being tried.

must only panic explicitly

// A node at a part of the chain at `index`. Whatever a call remembers about a part is kept by this.
pub data Candidate<Node: Owned> { index: Size, part: Size, node: Node }

// Has got past the parts before `part` in the chain that's being followed, and so has come to
// `node`. It doesn't say which chain that is, since carrying that along would slow a match by a
// tenth.
pub data Attempt<Node: Owned> { part: Size, node: Node }

pub fn Attempt.in_chain<Node: Owned + Copy>(self, index: Size) -> Candidate<Node> {
  Candidate { index, part: @part, node: @node }
}
