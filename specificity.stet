// Ranks selectors that compete for a node.

import ./proofs/widths { are_parsed, width }
import ./specs/ranking { highest_is_a_maximum, rank, rank_of_first, rank_of_step }
import ./syntax { Syntax, Test }

// Of two selectors, the one with the greater specificity wins. `classes` also counts attribute
// tests and pseudo-classes.
pub data Specificity { ids: Int = 0, classes: Int = 0, names: Int = 0 }

// Fields are compared in the order that they're declared.
Specificity is Ordered

Specificity is Shown {
  fn text(self) -> Text { "({@ids}, {@classes}, {@names})" }
}

// No number of one kind of part makes up for having fewer of a higher kind.
pub proof fn higher_kinds_win(a: Specificity, b: Specificity) {
  claim if a.ids > b.ids { a > b }
  claim if a.ids == b.ids and a.classes > b.classes { a > b }
  claim if a.ids == b.ids and a.classes == b.classes { (a > b) == (a.names > b.names) }
}

pub fn of(syntax: Syntax) -> Specificity {
  claim rank(syntax.chains, syntax.chains.size - 1).equals_counted(result)

  // A nested chain comes before the one that holds it, so its specificity is known by then.
  var by_chain = List<Specificity>()
  for index in 0..syntax.chains.size {
    invariant by_chain.size == index and has_right_specificities(syntax, by_chain)
    invariant if are_parsed(syntax.chains) { are_small(syntax, by_chain) }

    by_chain.push(of_next_chain(syntax, by_chain))
  }

  by_chain[syntax.main_index()]
}

spec fn has_right_specificities(syntax: Syntax, by_chain: [Specificity]) -> Bool {
  every index, counted in by_chain { rank(syntax.chains, index).equals_counted(counted) }
}

spec fn are_small(syntax: Syntax, by_chain: [Specificity]) -> Bool {
  by_chain.size <= syntax.chains.size
    and every index, counted in by_chain { counted.is_at_most(width(syntax.chains[index].parts)) }
}

spec fn Specificity.is_at_most(self, most: Int) -> Bool {
  0 <= @ids <= most and 0 <= @classes <= most and 0 <= @names <= most
}

fn of_next_chain(syntax: Syntax, earlier: [Specificity]) -> Specificity {
  require earlier.size < syntax.chains.size
  spec is_sound = has_right_specificities(syntax, earlier)
  claim if is_sound { rank(syntax.chains, earlier.size).equals_counted(result) }
  spec is_small = are_parsed(syntax.chains) and are_small(syntax, earlier)
  claim if is_small { result.is_at_most(width(syntax.chains[earlier.size].parts)) }

  var total = Specificity {}
  for done, part in syntax.chains[earlier.size].parts {
    invariant if is_sound {
      rank_of_first(syntax.chains, earlier.size, done).equals_counted(total)
    }

    invariant if is_small {
      total.is_at_most(width(syntax.chains[earlier.size].parts[..done]))
    }

    added = match part.step {
      :test(test) => of_test(test)
      :none_of(choices) | :has(choices) | :any_of(choices, :most_specific) =>
        most_specific(choices.map(index => earlier[index]))
      :any_of(_, :nothing) | :follow(_) => Specificity {}
    }

    prove if is_sound {
      rank_of_step(syntax.chains, earlier.size, part.step).equals_counted(added)
    } by {
      if part.step is :none_of(choices) | :has(choices) | :any_of(choices, _) and choices.size > 0 {
        highest_is_a_maximum(syntax.chains, earlier.size, choices)
      }
    }

    total.ids += added.ids
    total.classes += added.classes
    total.names += added.names
  }

  total
}

// An :is may have no choices left.
fn most_specific(choices: [Specificity]) -> Specificity { choices.max() else Specificity {} }

fn of_test(test: Test) -> Specificity {
  match test {
    :anything => Specificity {}
    :id(_) => Specificity { ids: 1 }
    :class(_) | :attribute(_) => Specificity { classes: 1 }
    :state(_) | :root | :empty | :position(_) | :only(_) => Specificity { classes: 1 }
    :name(_) => Specificity { names: 1 }
  }
}
