// A selector, once it's been parsed.

import ./comparison { Comparison }
import ./counting { Among, Counting }

// Parsing and matching take a few stack frames for each :not inside another. This many fit on the
// smallest stack that the package may run on, which is a browser's.
pub const max_nesting = 32

// Something that's asked of one node.
pub type Test =
  | anything
  | name(Text)
  | id(Text)
  | class(Text)
  | has_attribute(Text)
  | attribute(Text, Comparison)
  | state(Text)
  | root
  | empty
  | position(Counting)
  | only(Among)

// The ways to get from one node to another. They're written as `>`, a space, `+` and `~`.
pub type Relation = parent | ancestor | previous_sibling | earlier_sibling

// What a negation holds, as indexes of Syntax.chains.
pub type Choices = List<Size> where it.size > 0

pub type Step = test(Test) | none_of(Choices) | follow(Relation)

// A step, with the text that it was written as and the byte where that starts.
pub data Part { step: Step, text: Text, offset: Size }

// A selector's parts, in the order that they're tried, which starts at the node that's asked about.
// So `a.b > c.d` is c, .d, the parent, a and .b.
pub data Chain { parts: List<Part> }

// The selector itself is the last chain, and the others are inside its negations. Each comes before
// the chain that negates it.
pub data Syntax { chains: List<Chain> }
  where chains.size > 0 and every index, chain in chains { chain.only_negates_before(index) }

pub fn Chain.only_negates_before(self, index: Int) -> Bool {
  @parts.all(part => part.step is not :none_of(choices) or choices.all(choice => choice < index))
}

pub fn Syntax.main_index(self) -> Size { @chains.size - 1 }

// Whether the chain may have to try many candidates.
pub fn Chain.has_search(self) -> Bool {
  @parts.any(part => part.step is :follow(:ancestor | :earlier_sibling))
}
