// Parses stylesheet-like selectors, such as `panel > button.primary:nth-child(2n+1)`, and matches
// them against the nodes of any tree.

pub module

import ./matcher
import ./parse_error
import ./parser
import ./specificity
import ./syntax { Syntax }
import ./tree as trees

// The functions that you supply for reading your own nodes.
pub trait Tree = trees.Tree

pub type Place = trees.Place
pub type ParseError = parse_error.ParseError
pub type Problem = parse_error.Problem
pub type Specificity = specificity.Specificity

pub type Selector { syntax: Syntax, pub readonly specificity: Specificity }

// Parses one selector. `states` lists your own pseudo-classes, such as "hover", without the colon.
pub fn parse(text: Str, states: [Text] = []) -> Selector fails ParseError {
  from_syntax(parser.parse(text, states))
}

// Parses selectors that are separated by commas. If any of them is wrong, the whole list fails.
pub fn parse_list(text: Str, states: [Text] = []) -> List<Selector> fails ParseError {
  parser.parse_list(text, states).map(syntax => from_syntax(syntax))
}

fn from_syntax(take syntax: Syntax) -> Selector {
  Selector { specificity: specificity.of(syntax), syntax }
}

pub fn Selector.matches<T: Tree>(self, tree: T, node: T.Node) -> Bool {
  matcher.matches(tree, @syntax, node)
}
