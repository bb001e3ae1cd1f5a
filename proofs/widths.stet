// Shows that counting a specificity can't overflow, because no count is more than the number of
// bytes that its chain was written in. Nothing here is compiled.

import ../syntax { Chain, Part }

pub spec fn width(parts: [Part]) -> Int {
  claim result >= 0

  parts.sum(part => part.text.size)
}

// A test takes at least a byte, and a part that holds chains as many as any of them.
pub spec fn is_wide_enough(part: Part, chains: [Chain]) -> Bool {
  match part.step {
    :test(_) => part.text.size > 0
    :none_of(choices) | :has(choices) | :any_of(choices, _) =>
      fit_in(choices, chains, part.text.size)
    :follow(_) => true
  }
}

pub spec fn fit_in(choices: [Size], chains: [Chain], bytes: Int) -> Bool {
  every choice in choices {
    choice < chains.size and width(chains[choice].parts) <= bytes
  }
}

pub spec fn are_wide_enough(parts: [Part], chains: [Chain]) -> Bool {
  every part in parts { is_wide_enough(part, chains) }
}

// Whether these chains are as a parser leaves them.
pub spec fn are_parsed(chains: [Chain]) -> Bool {
  every index, chain in chains {
    width(chain.parts) <= Int.max_value() and are_wide_enough(chain.parts, chains[..index])
  }
}
