// Ranks selectors that compete for a node.

import ./syntax { Chain, Step, Syntax }

// Of two selectors, the one with the greater specificity wins. `classes` also counts attribute
// tests and pseudo-classes.
pub data Specificity { ids: Int = 0, classes: Int = 0, names: Int = 0 }

// Fields are compared in the order that they're declared.
Specificity is Ordered

Specificity is Shown {
  fn text(self) -> Text { "({@ids}, {@classes}, {@names})" }
}

// No number of one kind of part makes up for having fewer of a higher kind.
pub proof fn higher_kinds_win(a: Specificity, b: Specificity) {
  claim if a.ids > b.ids { a > b }
  claim if a.ids == b.ids and a.classes > b.classes { a > b }
  claim if a.ids == b.ids and a.classes == b.classes { (a > b) == (a.names > b.names) }
}

pub fn of(syntax: Syntax) -> Specificity { of_chain(syntax.chains, syntax.main_index()) }

fn of_chain(chains: [Chain], index: Size) -> Specificity {
  var total = Specificity {}
  for part in chains[index].parts {
    added = of_step(chains, part.step)
    total.ids += added.ids
    total.classes += added.classes
    total.names += added.names
  }

  total
}

fn of_step(chains: [Chain], step: Step) -> Specificity {
  :test(test) = step else return Specificity {}
  match test {
    :anything => Specificity {}
    :id(_) => Specificity { ids: 1 }
    :class(_) | :has_attribute(_) | :attribute(_, _) => Specificity { classes: 1 }
    :state(_) | :root | :position(_) | :only(_) => Specificity { classes: 1 }
    :name(_) => Specificity { names: 1 }
    :none_of(choices) =>
      choices.map(index => of_chain(chains, index)).max() else panic("a negation is never empty")
  }
}
