// Parses stylesheet-like selectors, such as `panel > button.primary:nth-child(2n+1)`, and matches
// them against the nodes of any tree.

pub module

import ./matcher
import ./parse_error
import ./parser
import ./syntax { Syntax }
import ./tree as trees

// The functions that you supply for reading your own nodes.
pub trait Tree = trees.Tree

pub type Place = trees.Place
pub type ParseError = parse_error.ParseError
pub type Problem = parse_error.Problem

pub type Selector { syntax: Syntax }

// Parses one selector. `states` lists your own pseudo-classes, such as "hover", without the colon.
pub fn parse(text: Str, states: [Text] = []) -> Selector fails ParseError {
  Selector { syntax: parser.parse(text, states) }
}

pub fn Selector.matches<T: Tree>(self, tree: T, node: T.Node) -> Bool {
  matcher.matches(tree, @syntax, node)
}
