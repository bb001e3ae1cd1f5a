// Compares the package with a slow model that tries every chain of nodes. The model works from each
// node's level in the outline, and not from the links that the package follows.

import random { Rng }
import selector { Mismatch, Place, Reason, Selector }
import ../proofs/links { is_in_tree, is_well_linked }
import ./drawing {
  Attribute, Complex, Compound, Counting, Meaning, Row, draw_attribute, draw_complex, draw_rows,
  draw_simple, words, write, write_list,
}
import ./outline { Item, Outline, nested }
import ./spelling { one_of }

fn is_ancestor(rows: [Row], upper: Int, node: Int) -> Bool {
  upper < node and rows[upper + 1..node + 1].all(row => row.level > rows[upper].level)
}

fn is_earlier_sibling(rows: [Row], earlier: Int, node: Int) -> Bool {
  level = rows[node].level
  earlier < node
    and rows[earlier].level == level
    and rows[earlier..node].all(row => row.level >= level)
}

fn is_related(rows: [Row], left: Int, relation: Str, right: Int) -> Bool {
  match relation.trim() {
    "" => is_ancestor(rows, left, right)
    ">" => is_ancestor(rows, left, right) and rows[left].level + 1 == rows[right].level
    "~" => is_earlier_sibling(rows, left, right)
    else => is_earlier_sibling(rows, left, right)
      and not any between in left + 1..right { is_earlier_sibling(rows, between, right) }
  }
}

fn is_counted(rows: [Row], node: Int, counting: Counting) -> Bool {
  var position = 1
  for other, row in rows {
    (left, right) = if counting.from_end { (node, other) } else { (other, node) }
    if is_earlier_sibling(rows, left, right)
        and (not counting.by_name or row.name == rows[node].name) {
      position += 1
    }
  }

  any n in 0..40 { counting.step * n + counting.offset == position }
}

// Tries each place where the wanted text could stand in the value.
fn has_attribute(row: Row, attribute: Attribute) -> Bool {
  own = row.attributes.get(attribute.name) else return false
  value = if attribute.ignores_case { own.upper_ascii() } else { own }
  wanted = if attribute.ignores_case { attribute.wanted.upper_ascii() } else { attribute.wanted }
  if attribute.operator == "" { return true }

  any start in 0..=value.size - wanted.size {
    end = start + wanted.size
    value.bytes[start..end] == wanted.bytes and match attribute.operator {
      "=" => start == 0 and end == value.size
      "|=" => start == 0 and (end == value.size or value[end] == '-')
      "^=" => start < end and start == 0
      "$=" => start < end and end == value.size
      "*=" => start < end
      else => start < end
        and not wanted.bytes.any(byte => byte is ' ' | '\t')
        and (start == 0 or value[start - 1] is ' ' | '\t')
        and (end == value.size or value[end] is ' ' | '\t')
    }
  }
}

fn passes(rows: [Row], node: Int, meaning: Meaning) -> Bool {
  row = rows[node]
  match meaning {
    :anything => true
    :name(name) => row.name == name
    :id(id) => row.id == id
    :class(class) => row.classes.has(class)
    :state(state) => row.states.has(state)
    :attribute(attribute) => has_attribute(row, attribute)
    :root => row.level == 0
    :empty => not any other in 0..rows.size { is_ancestor(rows, node, other) }
    :nth(counting) => is_counted(rows, node, counting)
    :only(by_name) => not any other in 0..rows.size {
      is_earlier_sibling(rows, min(node, other), max(node, other))
        and (not by_name or rows[other].name == row.name)
    }
    :negation(choices) => not choices.any(choice => fits(rows, node, choice.compounds))
    :has(choices) => choices.any(choice => fits_after(rows, node, choice.compounds))
    :is_any(choices) | :where_any(choices) =>
      choices.any(choice => fits(rows, node, choice.compounds))
  }
}

// Whether the compounds fit, with this node on the left of the first one's relation.
fn fits_after(rows: [Row], left: Int, compounds: [Compound]) -> Bool {
  first = compounds.first() else return true
  any node in left + 1..rows.size {
    is_related(rows, left, first.relation, node)
      and first.tests.all(simple => passes(rows, node, simple.meaning))
      and fits_after(rows, node, compounds[1..])
  }
}

fn fits(rows: [Row], node: Int, compounds: [Compound]) -> Bool {
  last = compounds.last() else return true
  before = compounds[..compounds.size - 1]
  last.tests.all(simple => passes(rows, node, simple.meaning))
    and (before.is_empty() or any left in 0..node {
      is_related(rows, left, last.relation, node) and fits(rows, left, before)
    })
}

// Returns the node that the first compound stands for, in the chain that keeps nearest to `node`.
fn nearest_start(rows: [Row], node: Int, compounds: [Compound]) -> Int {
  if compounds.size == 1 { return node }
  relation = compounds[compounds.size - 1].relation
  before = compounds[..compounds.size - 1]
  for left in reverse 0..node {
    if is_related(rows, left, relation, node) and fits(rows, left, before) {
      return nearest_start(rows, left, before)
    }
  }

  panic("the compounds fit")
}

// Builds the selector up from the right, a part at a time, and blames the first part that stops it
// from matching. `start` is the selector's offset in the text.
fn blame(rows: [Row], node: Int, compounds: [Compound], start: Int) -> Mismatch<Int>? {
  var passed = List<Compound>()
  for at, compound in reverse compounds {
    for count in 0..=compound.tests.size {
      var shorter = copy compounds[at..]
      shorter[0].tests.truncate(count)
      if fits(rows, node, shorter) {
        passed = shorter
        continue
      }

      failed_on = nearest_start(rows, node, passed)
      if count == 0 {
        relation = compounds[at + 1].relation
        symbol = relation.trim()
        part = if symbol == "" { relation } else { symbol }
        offset = start + write(compounds[..at + 1]).size + (relation.find_bytes(part) else 0)
        reason: Reason = if symbol is "" | ">" { :no_parent } else { :no_earlier_sibling }
        return Mismatch { part, offset, node: failed_on, reason }
      }

      var written = copy compounds[..at + 1]
      written[at].tests.truncate(count - 1)
      part = compound.tests[count - 1].text
      offset = start + write(written).size
      return Mismatch { part, offset, node: failed_on, reason: :failed_test }
    }
  }

  none
}

// Counts identifiers, classes and names.
fn specificity(complex: Complex) -> (Int, Int, Int) {
  var total = (0, 0, 0)
  for simple in complex.compounds.flat_map(compound => compound.tests) {
    added = match simple.meaning {
      :anything | :where_any(_) => (0, 0, 0)
      :id(_) => (1, 0, 0)
      :name(_) => (0, 0, 1)
      :negation(choices) | :has(choices) => choices.map(specificity).sorted()[choices.size - 1]
      :is_any(choices) => choices.map(specificity).sorted().last() else (0, 0, 0)
      else => (0, 1, 0)
    }

    total = (total.0 + added.0, total.1 + added.1, total.2 + added.2)
  }

  total
}

// A tree may know the places of all of its nodes, or some, or none.
fn draw_tree(edit rng: Rng, rows: [Row]) -> Outline {
  var tree = nested(rows.map(row => {
    Row { level, name, id, classes, states, attributes } = row
    (level, Item { name, id, classes, states, attributes })
  }))

  known = rng.below(3)
  nodes = List.filled_by(rows.size, node => node)
  for node in nodes {
    if rng.below(2) >= known { continue }
    tree.items[node].place = Place {
      before: nodes.count(other => is_earlier_sibling(rows, other, node)),
      after: nodes.count(other => is_earlier_sibling(rows, node, other)),
    }
  }

  tree
}

fn expect_agreement(
  parsed: Selector,
  complex: Complex,
  tree: Outline,
  rows: [Row],
  start: Int = 0,
) {
  counted = parsed.specificity
  expect (counted.ids, counted.classes, counted.names) == specificity(complex)
  for node in 0..rows.size {
    expect parsed.matches(tree, node) == fits(rows, node, complex.compounds)
    expect parsed.mismatch(tree, node) == blame(rows, node, complex.compounds, start)
  }
}

test "matches and mismatches agree with trying every chain" (seed: Int) {
  var rng = random.new(seed)
  rows = draw_rows(edit rng)
  tree = draw_tree(edit rng, rows)
  for _ in 0..30 {
    complex = draw_complex(edit rng, nesting: 2)
    expect_agreement(selector.parse(write(complex.compounds), words), complex, tree, rows)
  }
}

// The package remembers what it finds in a long attribute.
test "long attributes agree with the model" (seed: Int) {
  var rng = random.new(seed)
  var rows = draw_rows(edit rng).first_items(8).list()
  for edit row in rows {
    for name in row.attributes.keys() {
      if rng.below(2) == 0 { row.attributes[name] += " ".repeat(300) + row.name }
    }
  }

  tree = draw_tree(edit rng, rows)
  for _ in 0..10 {
    var complex = draw_complex(edit rng, nesting: 1)
    for edit compound in complex.compounds {
      name = one_of(edit rng, words)
      compound.tests.push(draw_attribute(edit rng, name))
    }

    text = write(complex.compounds)
    expect_agreement(selector.parse(text, words), complex, tree, rows)
    expect tree.pick(text, words)
      == List.filled_by(rows.size, node => node).filter(node => fits(rows, node, complex.compounds))
  }
}

// In a long selector, most tests are never reached.
test "each test agrees with the model by itself" (seed: Int) {
  var rng = random.new(seed)
  rows = draw_rows(edit rng)
  tree = draw_tree(edit rng, rows)
  for _ in 0..60 {
    simple = draw_simple(edit rng, nesting: rng.below(3))
    complex = Complex { compounds: [Compound { relation: "", tests: [simple] }] }
    expect_agreement(selector.parse(simple.text, words), complex, tree, rows)
  }
}

test "each selector in a list agrees with the model" (seed: Int) {
  var rng = random.new(seed)
  rows = draw_rows(edit rng)
  tree = draw_tree(edit rng, rows)
  var list = List<Complex>()
  for _ in 0..rng.between(1, 5) { list.push(draw_complex(edit rng, nesting: 2)) }

  (text, starts) = write_list(edit rng, list)
  parsed = selector.parse_list(text, words)
  expect parsed.size == list.size
  for at, complex in list {
    expect_agreement(parsed[at], complex, tree, rows, starts[at])
  }
}

// `matched` has the nodes of the whole tree that fit.
fn picks(rows: [Row], matched: [Int], start: Int) -> List<Int> {
  matched.filter(node => node == start or is_ancestor(rows, start, node))
}

test "picking agrees with the model, from any start" (seed: Int) {
  var rng = random.new(seed)
  rows = draw_rows(edit rng)
  tree = draw_tree(edit rng, rows)
  nodes = List.filled_by(rows.size, node => node)
  for _ in 0..10 {
    var list = List<Complex>()
    for _ in 0..rng.below(4) { list.push(draw_complex(edit rng, nesting: rng.below(3))) }

    parsed = list.map(complex => selector.parse(write(complex.compounds), words))
    matched = list.map(complex => nodes.filter(node => fits(rows, node, complex.compounds)))
    for start in nodes {
      for at, one in parsed {
        expect one.pick(tree, start) == picks(rows, matched[at], start)
        expect one.pick_first(tree, start) == picks(rows, matched[at], start).first()
      }

      by_any = picks(rows, nodes.filter(node => matched.any(each => each.has(node))), start)
      expect selector.pick(parsed, tree, start) == by_any
      expect selector.pick_first(parsed, tree, start) == by_any.first()
    }
  }
}

fn draw_node(seed: Int) -> (Outline, Int) {
  tested claim is_well_linked(result.0, result.1) and is_in_tree(result.0, result.1)

  var rng = random.new(seed)
  rows = draw_rows(edit rng)
  (draw_tree(edit rng, rows), rng.below(rows.size))
}

test "the matching claims cover these trees, with their places" {
  for seed in 0..20 {
    expect draw_node(seed) is (tree, node) and node < tree.items.size
  }
}
