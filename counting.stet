// What a pseudo-class such as :nth-child or :last-of-type asks about a node's position.

must only panic explicitly

import ./formula { Formula }

// The end that has position 1.
pub type End = first | last

// The siblings that count.
pub type Among = all_siblings | same_name

pub data Counting { from: End, among: Among, formula: Formula }

// Asks for just the node at one end.
pub fn at_end(from: End, among: Among) -> Counting {
  Counting { from, among, formula: Formula { step: 0, offset: 1 } }
}
