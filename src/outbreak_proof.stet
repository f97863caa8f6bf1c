// The terms and lemmas for the proofs about the search of an outbreak.
part of outbreak_search

// Whether each chain has one movement, which was read and can start a chain.
spec fn are_first(yards: Yards, chains: [Chain]) -> Bool {
  every chain in chains {
    is_sound(yards.outbreak, [], chain) and yards.was_given(chain.movement)
  }
}

spec fn Search.can_add(self, chain: Chain) -> Bool {
  is_sound(@found.outbreak, @found.chains, chain) and @yards.was_given(chain.movement)
}

spec fn Search.accepts(self, chains: [Chain]) -> Bool {
  every chain in chains { @can_add(chain) }
}

// Every chain that has been found is made of movements that were read.
spec fn Search.is_in_step(self) -> Bool {
  identical(@found.outbreak, @yards.outbreak)
    and every chain in @found.chains { @yards.was_given(chain.movement) }
}
