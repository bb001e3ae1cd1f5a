// A selector, once it's been parsed.

import ./comparison { AttributeTest }
import ./counting { Among, Counting }

// Parsing and matching take a few stack frames for each :not, :has, :is or :where inside another.
// This many fit on the smallest stack that the package may run on, which is a browser's.
pub const max_nesting = 32

// How many of those a selector is inside.
pub type Depth = Int where 0 <= it <= max_nesting

// Something that's asked of one node.
pub type Test =
  | anything
  | name(Text)
  | id(Text)
  | class(Text)
  | attribute(AttributeTest)
  | state(Text)
  | root
  | empty
  | position(Counting)
  | only(Among)

// What the node on the left is to the one on the right. They're written `>`, a space, `+` and `~`.
pub type Relation = parent | ancestor | previous_sibling | earlier_sibling

// Which way a chain is followed. Only those in a :has go rightward, to children and later siblings.
pub type Heading = leftward | rightward

// What a :not, a :has, an :is or a :where holds, as indexes of Syntax.chains.
pub type Choices = List<Size>

// What choices add to a specificity. It's the only difference between :is and :where.
pub type Weight = most_specific | nothing

pub type Step =
  | test(Test)
  | none_of(Choices)
  | has(Choices)
  | any_of(Choices, Weight)
  | follow(Relation)

// A step, with the text that it was written as and the byte where that starts.
pub data Part { step: Step, text: Text, offset: Size } where step.has_enough_choices()

// Only an :is or a :where may hold no selector, since only those skip any.
pub fn Step.has_enough_choices(self) -> Bool {
  self is not :none_of(choices) | :has(choices) or choices.size > 0
}

// A selector's parts, in the order that they're tried, which starts at the node that's asked about.
// So `a.b > c.d` is c, .d, the parent, a and .b. In a :has, it's a descendant, a, .b, a child, c
// and .d.
pub data Chain { parts: List<Part> }

// The selector itself is the last chain, and the others are choices. Each comes before the chain
// that holds it.
pub data Syntax { chains: List<Chain>, subject_parts: SubjectParts }
  where chains.size > 0 and every index, chain in chains { chain.only_holds_before(index) }

pub fn Chain.only_holds_before(self, index: Int) -> Bool {
  @parts.all(part => match part.step {
    :none_of(choices) | :has(choices) | :any_of(choices, _) => choices.all(choice => choice < index)
    :test(_) | :follow(_) => true
  })
}

pub fn Syntax.main_index(self) -> Size { @chains.size - 1 }

// The parts that are only tried on the node that's asked about, since no relation comes before
// them. They're the first `count` of the selector's own chain, which is at `index`.
pub data SubjectParts { index: Size, count: Size }

pub fn SubjectParts.has(self, index: Size, part: Size) -> Bool { index == @index and part < @count }

pub fn Chain.parts_before_relation(self) -> Size {
  @parts.find_where(part => part.step is :follow(_)) else @parts.size
}

// Whether the chain may have to try many candidates.
pub fn Chain.has_search(self) -> Bool {
  @parts.any(part => part.step is :follow(:ancestor | :earlier_sibling))
}
