// Defines for claims what a selector's specificity is. It shares no code with specificity.stet, and
// its numbers have no limit. Nothing here is compiled.

import ../specificity { Specificity }
import ../syntax { Chain, Step }

pub spec data Rank { ids: Int = 0, classes: Int = 0, names: Int = 0 }

pub spec fn Rank.equals_counted(self, counted: Specificity) -> Bool {
  counted.ids == @ids and counted.classes == @classes and counted.names == @names
}

pub spec fn Rank.is_below(self, other: Rank) -> Bool {
  if @ids != other.ids { return @ids < other.ids }
  if @classes != other.classes { return @classes < other.classes }
  @names < other.names
}

pub spec fn rank(chains: [Chain], index: Int) -> Rank {
  decreases (index, 3, 0)

  chain = chains.get(index) else return Rank {}
  rank_of_first(chains, index, chain.parts.size)
}

// Adds up the first few parts of a chain.
pub spec fn rank_of_first(chains: [Chain], index: Int, count: Int) -> Rank {
  decreases (index, 2, count)

  chain = chains.get(index) else return Rank {}
  part = chain.parts.get(count - 1) else return Rank {}
  rest = rank_of_first(chains, index, count - 1)
  last = rank_of_step(chains, index, part.step)
  Rank {
    ids: rest.ids + last.ids,
    classes: rest.classes + last.classes,
    names: rest.names + last.names,
  }
}

pub spec fn rank_of_step(chains: [Chain], index: Int, step: Step) -> Rank {
  decreases (index, 1, 0)

  match step {
    :follow(_) | :test(:anything) => Rank {}
    :test(:id(_)) => Rank { ids: 1 }
    :test(:name(_)) => Rank { names: 1 }
    :test(_) => Rank { classes: 1 }
    :any_of(_, :nothing) => Rank {}
    :none_of(choices) | :has(choices) | :any_of(choices, :most_specific) =>
      highest(chains, index, choices)
  }
}

// The rank of the most specific of the chains that the one at `index` holds.
pub spec fn highest(chains: [Chain], index: Int, choices: [Size]) -> Rank {
  decreases (index, 0, choices.size)

  choice = choices.last() else return Rank {}
  last = if choice < index { rank(chains, choice) } else { Rank {} }
  if choices.size == 1 { return last }
  rest = highest(chains, index, choices[..choices.size - 1])
  if rest.is_below(last) { last } else { rest }
}

pub proof fn highest_is_a_maximum(chains: [Chain], index: Int, choices: [Size]) {
  require choices.size > 0, every choice in choices { choice < index }
  decreases choices.size

  best = highest(chains, index, choices)
  claim any choice in choices { best == rank(chains, choice) }
  claim every choice in choices { not best.is_below(rank(chains, choice)) }

  if choices.size > 1 {
    highest_is_a_maximum(chains, index, choices[..choices.size - 1])
  }
}
