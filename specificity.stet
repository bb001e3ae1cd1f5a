// Ranks selectors that compete for a node.

import ./syntax { Chain, Syntax, Test }

// Of two selectors, the one with the greater specificity wins. `classes` also counts attribute
// tests and pseudo-classes.
pub data Specificity { ids: Int = 0, classes: Int = 0, names: Int = 0 }

// Fields are compared in the order that they're declared.
Specificity is Ordered

Specificity is Shown {
  fn text(self) -> Text { "({@ids}, {@classes}, {@names})" }
}

// No number of one kind of part makes up for having fewer of a higher kind.
pub proof fn higher_kinds_win(a: Specificity, b: Specificity) {
  claim if a.ids > b.ids { a > b }
  claim if a.ids == b.ids and a.classes > b.classes { a > b }
  claim if a.ids == b.ids and a.classes == b.classes { (a > b) == (a.names > b.names) }
}

pub fn of(syntax: Syntax) -> Specificity {
  // A negated chain comes before the one that negates it, so its specificity is known by then.
  var by_chain = List<Specificity>()
  for chain in syntax.chains { by_chain.push(of_chain(chain, by_chain)) }
  by_chain[syntax.main_index()]
}

fn of_chain(chain: Chain, earlier: [Specificity]) -> Specificity {
  var total = Specificity {}
  for part in chain.parts {
    added = match part.step {
      :test(test) => of_test(test)
      :none_of(choices) =>
        choices.map(index => earlier[index]).max() else panic("a negation is never empty")
      :follow(_) => Specificity {}
    }

    total.ids += added.ids
    total.classes += added.classes
    total.names += added.names
  }

  total
}

fn of_test(test: Test) -> Specificity {
  match test {
    :anything => Specificity {}
    :id(_) => Specificity { ids: 1 }
    :class(_) | :has_attribute(_) | :attribute(_, _) => Specificity { classes: 1 }
    :state(_) | :root | :position(_) | :only(_) => Specificity { classes: 1 }
    :name(_) => Specificity { names: 1 }
  }
}
