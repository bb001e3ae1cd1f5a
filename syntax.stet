// A selector, once it's been parsed.

import ./comparison { Comparison }
import ./counting { Among, Counting }

// Something that's asked of one node.
pub type Test =
  | anything
  | name(Text)
  | id(Text)
  | class(Text)
  | has_attribute(Text)
  | attribute(Text, Comparison)
  | state(Text)
  | root
  | position(Counting)
  | only(Among)

// The ways to get from one node to another. They're written as `>`, a space, `+` and `~`.
pub type Relation = parent | ancestor | previous_sibling | earlier_sibling

pub type Step = test(Test) | follow(Relation)

// A selector's steps, in the order that they're taken, which starts at the node that's asked about.
// So `a.b > c.d` is c, .d, the parent, a and .b.
pub data Chain { steps: List<Step> }
