// Parses stylesheet-like selectors, such as `panel > button.primary:nth-child(2n+1)`, and matches
// them against the nodes of any tree.

pub module

import ./matcher
import ./mismatch
import ./parse_error
import ./parser
import ./picking
import ./proofs/links { is_in_tree }
import ./specificity
import ./specs/known_pseudo_classes { has_read_only_known, is_located, is_right_about_unknown }
import ./specs/meaning { fails_on, fits, is_reason, is_verdict }
import ./specs/outlines { outline_of }
import ./specs/ranking { rank }
import ./syntax { Syntax }

// The functions that you supply for reading your own nodes.
pub trait Tree {
  // Stands for one node, as an index, a handle or a path does. No two nodes may be equal. A call
  // keeps copies of the nodes that it passes, so don't use paths in a very deep tree.
  type Node: Key + Copy + Owned

  // The kind of node, such as "button".
  name(self, node: Self.Node) -> Str
  id(self, node: Self.Node) -> Str?
  has_class(self, node: Self.Node, class: Str) -> Bool

  // This is only asked about the states that you declared when you parsed the selector.
  has_state(self, node: Self.Node, state: Str) -> Bool

  // Returns none if the node doesn't have the attribute.
  attribute(self, node: Self.Node, name: Str) -> Text?

  // Siblings have the same parent, or all have none. Following these must never lead in a circle.
  parent(self, node: Self.Node) -> Self.Node?
  previous_sibling(self, node: Self.Node) -> Self.Node?
  next_sibling(self, node: Self.Node) -> Self.Node?

  // The node's other children are this one's later siblings. It has no default, since that would
  // silently make every node look empty.
  first_child(self, node: Self.Node) -> Self.Node?

  // This is optional. Without it, :nth-child counts a node's siblings one by one.
  place(self, _node: Self.Node) -> Place? { none }
}

// How many siblings are on each side of a node.
pub data Place { before: Size, after: Size }

pub type ParseError = parse_error.ParseError
pub type Problem = parse_error.Problem
pub type Mismatch<Node: Owned> = mismatch.Mismatch<Node>
pub type Reason = mismatch.Reason
pub type Specificity = specificity.Specificity

pub type Selector { syntax: Syntax, pub readonly specificity: Specificity }
  claim rank(@syntax.chains, @syntax.chains.size - 1).equals_counted(@specificity)

// Parses one selector. `states` lists your own pseudo-classes, such as "hover", without the colon.
pub fn parse(text: Str, states: [Text] = []) -> Selector fails ParseError {
  claim terminates
  claim never panics except ["deep recursion"]
  claim if succeeds { has_read_only_known(states) }
  claim if fails error {
    is_right_about_unknown(error.problem, error.offset, text, states) and is_located(error, text)
  }

  from_syntax(parser.parse(text, states) catch flaw { fail flaw.located(text) })
}

// Parses selectors that are separated by commas. If any of them is wrong, the whole list fails.
pub fn parse_list(text: Str, states: [Text] = []) -> List<Selector> fails ParseError {
  claim terminates
  claim never panics except ["deep recursion"]
  claim if succeeds { has_read_only_known(states) }
  claim if fails error {
    is_right_about_unknown(error.problem, error.offset, text, states) and is_located(error, text)
  }

  list = parser.parse_list(text, states) catch flaw { fail flaw.located(text) }
  list.map(syntax => from_syntax(syntax))
}

fn from_syntax(take syntax: Syntax) -> Selector {
  Selector { specificity: specificity.of(syntax), syntax }
}

// For claims: whether some chain of nodes fits the selector, starting at this one.
pub spec fn Selector.fits<T: Tree>(self, tree: T, node: T.Node) -> Bool {
  fits(tree, @syntax, @syntax.chains.size - 1, node)
}

pub fn Selector.matches<T: Tree>(self, tree: T, node: T.Node) -> Bool {
  claim if is_in_tree(tree, node) { result == @fits(tree, node) }

  matcher.find_failure(tree, @syntax, node) is none
}

// Returns the part of the selector that failed, or none if the node matches.
//
// Parts are tried from the node outward, so `a.b > c.d` goes c, .d, >, a, .b. The part that's
// returned is the first that no choice of ancestors and siblings gets past.
pub fn Selector.mismatch<T: Tree>(self, tree: T, node: T.Node) -> Mismatch<T.Node>? {
  spec index = @syntax.chains.size - 1
  claim if is_in_tree(tree, node) { (result is none) == @fits(tree, node) }
  claim if is_in_tree(tree, node) and result is some(found) {
    any at, part in @syntax.chains[index].parts {
      is_verdict(tree, @syntax, index, node, at)
        and found.part == part.text
        and found.offset == part.offset
        and fails_on(tree, @syntax, index, at, found.node)
        and is_reason(found.reason, part.step)
    }
  }

  failure = try matcher.find_failure(tree, @syntax, node)
  mismatch.of(@syntax.chains[@syntax.main_index()].parts[failure.part], failure.node)
}

// Returns the nodes that match, among `start` and everything under it. They're in outline order: a
// node, then all that's under it, then its next sibling. Matching still sees the whole tree.
pub fn Selector.pick<T: Tree>(self, tree: T, start: T.Node) -> List<T.Node> {
  claim if is_in_tree(tree, start) {
    result == outline_of(tree, start).filter(node => @fits(tree, node))
  }

  picking.pick(tree, [@syntax], start, stops_at_first: false)
}

// Returns the first node that `pick` would, and walks no farther.
pub fn Selector.pick_first<T: Tree>(self, tree: T, start: T.Node) -> T.Node? {
  claim if is_in_tree(tree, start) {
    result == outline_of(tree, start).filter(node => @fits(tree, node)).first()
  }

  picking.pick(tree, [@syntax], start, stops_at_first: true).first()
}

// The same for a list of selectors. A node is picked once if any of them matches it.
pub fn pick<T: Tree>(list: [Selector], tree: T, start: T.Node) -> List<T.Node> {
  claim if is_in_tree(tree, start) {
    result == outline_of(tree, start).filter(node => any_fits(list, tree, node))
  }

  picking.pick(tree, list.map(each => each.syntax), start, stops_at_first: false)
}

pub fn pick_first<T: Tree>(list: [Selector], tree: T, start: T.Node) -> T.Node? {
  claim if is_in_tree(tree, start) {
    result == outline_of(tree, start).filter(node => any_fits(list, tree, node)).first()
  }

  picking.pick(tree, list.map(each => each.syntax), start, stops_at_first: true).first()
}

spec fn any_fits<T: Tree>(list: [Selector], tree: T, node: T.Node) -> Bool {
  any each in list { each.fits(tree, node) }
}
