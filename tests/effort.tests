// Limits the links that matching and picking follow, and the long attributes that they read.

import random
import selector
import ./drawing { Complex, draw_complex, draw_rows, words, write }
import ./meter { Budget, Meter, Metered, long_value }
import ./outline { Item, nested }
import ./shapes {
  draw_bushy_tree, draw_long_tree, draw_wordy_tree, labeled_rows, list_among_gaps, size,
}
import ./spelling { one_of }

// Tests the last of many rows, which are side by side or each inside the one before.
fn matches_last_row(text: Str, are_nested: Bool = false) -> Bool {
  var tree =
    nested(List.filled_by(size, i => (if are_nested { i } else { 0 }, Item { name: "row" })))
  tree.items[0].classes.push("first")
  with Meter = Budget { links_left: 20 * size } {
    selector.parse(text).matches(Metered { tree }, size - 1)
  }
}

test "a negation doesn't search a long list again for each candidate" {
  expect matches_last_row("row:not(.first ~ row) ~ row")
  expect matches_last_row("row:not(.first row) row", are_nested: true)
  expect not matches_last_row("row:not(.absent ~ row).absent ~ row")
}

test "an :is or a :where doesn't search a long list again for each candidate" {
  group = each(":is", ":where")
  expect not matches_last_row("{group}(.absent ~ row, .absent ~ *) ~ row")
  expect not matches_last_row("{group}({group}(.absent *) *) row", are_nested: true)
  expect matches_last_row("{group}(.first ~ row, .first).first ~ row")
}

test "a long list isn't counted again for each candidate" {
  count = each("nth-of-type(odd)", "nth-last-child(even)", "nth-child(-n+500)")
  expect matches_last_row("row:{count}.first ~ row")
}

test "a parent's siblings aren't walked again for each of its children" {
  has_peers = each(false, true)
  var tree = list_among_gaps(has_peers)
  tree.items[size + 2].classes.push("first")
  count = each("first-of-type", "last-of-type", "only-of-type", "nth-of-type(-n+1)")
  parsed = selector.parse(":not(:{count} > *).first ~ row")
  with Meter = Budget { links_left: 80 * size } {
    expect parsed.matches(Metered { tree }, 2 * size + 1) == has_peers
  }

  with Meter = Budget { links_left: 80 * size } {
    picked = selector.parse(":{count} > row").pick(Metered { tree }, size + 1)
    expect picked.size == if has_peers { 0 } else { size }
  }
}

test "picking doesn't search a long list again from under each of its rows" {
  text = each(
    ".absent ~ row label",
    ".absent ~ row > label",
    "label:not(:not(.absent ~ * *))",
    ":is(.absent ~ row) > label",
    ":where(.absent ~ * *)",
  )
  with Meter = Budget { links_left: 20 * size } {
    expect selector.parse(text).pick(labeled_rows(), 0) == []
  }
}

test "a :has doesn't search again for each node that asks" {
  text = each(
    ":has(.absent) > row",
    ":has(> .absent) label",
    ":has(~ .absent)",
    ":has(~ * ~ * > .absent)",
    ":has(+ * :not(:not(.absent ~ * *)))",
    ":has(> :is(.absent ~ *, :has(~ .absent)))",
  )

  with Meter = Budget { links_left: 30 * size } {
    expect selector.parse(text).pick(labeled_rows(), 0) == []
    expect not selector.parse(":has({text})").matches(labeled_rows(), 0)
  }
}

test "picking the first node stops the walk" {
  with Meter = Budget { links_left: 6 } {
    expect selector.parse("label").pick_first(labeled_rows(), 0) == 2
    expect selector.pick_first(selector.parse_list("slider, label"), labeled_rows(), 0) == 2
  }
}

// Counts relations and tests, with those inside their choices.
fn count_parts(complex: Complex) -> Int {
  complex.compounds.sum(
    compound => 1 + compound.tests.sum(simple => match simple.meaning {
      :negation(choices) | :has(choices) | :is_any(choices) | :where_any(choices) =>
        1 + choices.sum(count_parts)
      else => 1
    })
  )
}

type Call = match_last | pick_all | match_has

// Makes one kind of call with random selectors, on a budget that grows with their parts.
fn expect_few_links(call: Call, seed: Int) {
  var rng = random.new(seed)
  drawn = if call == :match_last { draw_long_tree(edit rng) } else { draw_bushy_tree(edit rng) }
  nodes = drawn.items.size
  tree = Metered { tree: drawn }
  for _ in 0..5 {
    complex = draw_complex(edit rng, nesting: rng.below(2))
    text = write(complex.compounds)
    with Meter = Budget { links_left: (12 + 3 * count_parts(complex)) * nodes } {
      // No candidate is .absent, so each is asked about the drawn selector.
      match call {
        :match_last => {
          relation = one_of(edit rng, [" ", " ~ ", " ~ * "])
          expect not selector.parse(":not({text}).absent{relation}*", words)
            .matches(tree, nodes - 1)
        }
        :pick_all => expect selector.parse(text, words).pick(tree, 0).is_sorted()
        :match_has => expect not selector.parse(":has({text}.absent)", words).matches(tree, 0)
      }
    }
  }
}

test "any match follows each link only a few times for each part" (seed: Int) {
  expect_few_links(:match_last, seed)
}

test "any pick follows each link only a few times for each part" (seed: Int) {
  expect_few_links(:pick_all, seed)
}

test "any :has follows each link only a few times for each part" (seed: Int) {
  expect_few_links(:match_has, seed)
}

test "each part reads a long attribute once, however many nodes lead to it" (seed: Int) {
  var rng = random.new(seed)
  (tree, last_row) = draw_wordy_tree(edit rng)
  wordy_nodes = tree.items.count(item => not item.attributes.is_empty())
  for _ in 0..5 {
    complex = draw_complex(edit rng, nesting: rng.below(2))
    way = one_of(edit rng, [
      " > *", " > * > *", " + * > *", " ~ * > *", " > * + *", " *", " > * ~ *",
    ])
    chain = "{write(complex.compounds)}{one_of(edit rng, ["", "[a]", "[A*=a]"])}{way}"
    budget = Budget {
      links_left: Int.max_value(),
      long_attributes_left: (1 + count_parts(complex)) * wordy_nodes,
    }

    with Meter = copy budget { _ = selector.parse(chain, words).pick(Metered { tree }, 0) }
    for text in [":is({chain}, *).absent ~ *", ":has(> :is({chain}, *).absent) *"] {
      with Meter = copy budget {
        expect not selector.parse(text, words).matches(Metered { tree }, last_row)
      }
    }
  }
}

test "a :has doesn't read a long attribute again for each child of the node that it's asked of" {
  footer = Item { name: "footer", attributes: Map.of_pairs([("t", "a".repeat(long_value))]) }
  rows = List.filled(size, (1, Item { name: "row" }))
  tree = Metered { tree: nested([(0, Item { name: "list" })].list() + rows + [(0, footer)]) }
  with Meter = Budget { links_left: 20 * size, long_attributes_left: 1 } {
    expect not selector.parse(":is(:has(+ [t*=b]) > row) ~ row").matches(tree, size)
  }
}

fn looks_down(complex: Complex) -> Bool {
  complex.compounds.any(compound => compound.tests.any(simple => match simple.meaning {
    :has(_) | :empty => true
    :negation(choices) | :is_any(choices) | :where_any(choices) => choices.any(looks_down)
    else => false
  }))
}

test "a match only asks for children if its selector has :has or :empty" (seed: Int) {
  var rng = random.new(seed)
  rows = draw_rows(edit rng)
  tree = Metered { tree: nested(rows.map(row => (row.level, Item { name: row.name }))) }
  for _ in 0..30 {
    complex = draw_complex(edit rng, nesting: rng.below(3))
    parsed = selector.parse(write(complex.compounds), words)
    with Meter = Budget { links_left: Int.max_value(), allows_children: looks_down(complex) } {
      for node in 0..rows.size {
        expect parsed.matches(tree, node) == (parsed.mismatch(tree, node) is none)
      }
    }
  }
}
