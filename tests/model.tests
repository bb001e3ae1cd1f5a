// Compares the package with a slow model that tries every chain of nodes. The model works from each
// node's level in the outline, and not from the links that the package follows.

import random { Rng }
import selector { Mismatch, Place, Reason }
import ./outline { Item, Outline, nested }

data Row { level: Int, name: Text, is_marked: Bool }

type Simple = anything | name(Text) | marked | root | nth(Counting) | negation(List<Complex>)

data Counting { step: Int, offset: Int, from_end: Bool, by_name: Bool }

// `relation` is what's written before the tests, and is empty for a selector's first compound.
data Compound { relation: Text, tests: List<Simple> }
data Complex { compounds: List<Compound> }

fn is_ancestor(rows: [Row], upper: Int, node: Int) -> Bool {
  upper < node and rows[upper + 1..node + 1].all(row => row.level > rows[upper].level)
}

fn is_earlier_sibling(rows: [Row], earlier: Int, node: Int) -> Bool {
  level = rows[node].level
  earlier < node
    and rows[earlier].level == level
    and rows[earlier..node].all(row => row.level >= level)
}

fn is_related(rows: [Row], left: Int, relation: Str, right: Int) -> Bool {
  match relation {
    " " => is_ancestor(rows, left, right)
    ">" => is_ancestor(rows, left, right) and rows[left].level + 1 == rows[right].level
    "~" => is_earlier_sibling(rows, left, right)
    else => is_earlier_sibling(rows, left, right)
      and not any between in left + 1..right { is_earlier_sibling(rows, between, right) }
  }
}

fn is_counted(rows: [Row], node: Int, counting: Counting) -> Bool {
  var position = 1
  for other, row in rows {
    (left, right) = if counting.from_end { (node, other) } else { (other, node) }
    if is_earlier_sibling(rows, left, right)
        and (not counting.by_name or row.name == rows[node].name) {
      position += 1
    }
  }

  any n in 0..40 { counting.step * n + counting.offset == position }
}

fn passes(rows: [Row], node: Int, simple: Simple) -> Bool {
  match simple {
    :anything => true
    :name(name) => rows[node].name == name
    :marked => rows[node].is_marked
    :root => rows[node].level == 0
    :nth(counting) => is_counted(rows, node, counting)
    :negation(choices) => not choices.any(choice => fits(rows, node, choice.compounds))
  }
}

fn fits(rows: [Row], node: Int, compounds: [Compound]) -> Bool {
  last = compounds.last() else return true
  before = compounds[..compounds.size - 1]
  last.tests.all(simple => passes(rows, node, simple))
    and (before.is_empty() or any left in 0..node {
      is_related(rows, left, last.relation, node) and fits(rows, left, before)
    })
}

// Returns the node that the first compound stands for, in the chain that keeps nearest to `node`.
fn nearest_start(rows: [Row], node: Int, compounds: [Compound]) -> Int {
  if compounds.size == 1 { return node }
  relation = compounds[compounds.size - 1].relation
  before = compounds[..compounds.size - 1]
  for left in reverse 0..node {
    if is_related(rows, left, relation, node) and fits(rows, left, before) {
      return nearest_start(rows, left, before)
    }
  }

  panic("the compounds fit")
}

// Builds the selector up from the right, a part at a time, and blames the first part that stops it
// from matching.
fn blame(rows: [Row], node: Int, compounds: [Compound]) -> Mismatch<Int>? {
  var passed = List<Compound>()
  for at, compound in reverse compounds {
    for count in 0..=compound.tests.size {
      var shorter = copy compounds[at..]
      shorter[0].tests.truncate(count)
      if fits(rows, node, shorter) {
        passed = shorter
        continue
      }

      failed_on = nearest_start(rows, node, passed)
      if count == 0 {
        part = compounds[at + 1].relation
        reason: Reason = if part is " " | ">" { :no_parent } else { :no_earlier_sibling }
        return Mismatch { part, offset: write(compounds[..at + 1]).size, node: failed_on, reason }
      }

      var written = copy compounds[..at + 1]
      written[at].tests.truncate(count - 1)
      part = write_simple(compound.tests[count - 1])
      return Mismatch { part, offset: write(written).size, node: failed_on, reason: :failed_test }
    }
  }

  none
}

fn write(compounds: [Compound]) -> Text {
  compounds.map(compound => compound.relation + compound.tests.map(write_simple).join("")).join("")
}

fn write_simple(simple: Simple) -> Text {
  match simple {
    :anything => "*"
    :name(name) => name
    :marked => ".marked"
    :root => ":root"
    :nth(counting) => {
      end = if counting.from_end { "last-" } else { "" }
      among = if counting.by_name { "of-type" } else { "child" }
      sign = if counting.offset < 0 { "" } else { "+" }
      ":nth-{end}{among}({counting.step}n{sign}{counting.offset})"
    }
    :negation(choices) => ":not({choices.map(choice => write(choice.compounds)).join(",")})"
  }
}

fn draw_name(edit rng: Rng) -> Text {
  if rng.below(3) == 0 { "b" } else { "a" }
}

fn draw_rows(edit rng: Rng) -> List<Row> {
  var rows = List<Row>(), level = 0
  for _ in 0..1 + rng.below(24) {
    rows.push(Row { level, name: draw_name(edit rng), is_marked: rng.below(2) == 0 })
    level = max(0, level + [1, 1, 1, 0, 0, 0, 0, -1, -2][rng.below(9)])
  }

  rows
}

// Most tests are easy to pass, so that a search gets far enough to have to go back.
fn draw_complex(edit rng: Rng, nesting: Int) -> Complex {
  var compounds = List<Compound>()
  for at in 0..1 + rng.below(2 + 2 * nesting) {
    var tests: List<Simple> = [
      if rng.below(3) == 0 { :anything } else { :name(draw_name(edit rng)) },
    ]
    while rng.below(4) == 0 { tests.push(draw_simple(edit rng, nesting)) }
    relation = if at == 0 { "" } else { [" ", ">", "+", "~"][rng.below(4)] }
    compounds.push(Compound { relation, tests })
  }

  Complex { compounds }
}

fn draw_simple(edit rng: Rng, nesting: Int) -> Simple {
  match rng.below(8) {
    0 => :root
    1..=2 => :nth(Counting {
      step: rng.below(7) - 3,
      offset: rng.below(9) - 3,
      from_end: rng.below(2) == 0,
      by_name: rng.below(2) == 0,
    })
    3..=6 if nesting > 0 => {
      var choices = List<Complex>()
      for _ in 0..1 + rng.below(2) { choices.push(draw_complex(edit rng, nesting - 1)) }
      :negation(choices)
    }
    else => :marked
  }
}

// A tree may know the places of all of its nodes, or some, or none.
fn draw_tree(edit rng: Rng, rows: [Row]) -> Outline {
  var tree = nested(rows.map(row => {
    (row.level, Item { name: row.name, classes: if row.is_marked { ["marked"] } else { [] } })
  }))

  known = rng.below(3)
  nodes = List.filled_by(rows.size, node => node)
  for node in nodes {
    if rng.below(2) >= known { continue }
    tree.items[node].place = Place {
      before: nodes.count(other => is_earlier_sibling(rows, other, node)),
      after: nodes.count(other => is_earlier_sibling(rows, node, other)),
    }
  }

  tree
}

test "matches and mismatches agree with trying every chain" (seed: Int) {
  var rng = random.new(seed)
  rows = draw_rows(edit rng)
  tree = draw_tree(edit rng, rows)
  for _ in 0..30 {
    compounds = draw_complex(edit rng, nesting: 2).compounds
    parsed = selector.parse(write(compounds))
    for node in 0..rows.size {
      expect parsed.matches(tree, node) == fits(rows, node, compounds)
      expect parsed.mismatch(tree, node) == blame(rows, node, compounds)
    }
  }
}
