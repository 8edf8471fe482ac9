// Why no assembly beats the one that `choose` returns. No chain of bushes is better than the known
// one for its socket, so no assembly is better than the same fitting with the known chains.
part of assembly

spec fn is_no_longer(a: [Bush], b: [Bush]) -> Bool {
  a.size < b.size or (a.size == b.size and stacked(a) <= stacked(b))
}

// Starting with this bush wouldn't give a better chain than the one that's known.
spec fn is_no_help(bush: Bush, chains: Chains) -> Bool {
  rest = chains.get(bush.socket.diameter) else return true
  chains.get(bush.spigot) is some(known) and is_no_longer(known, [bush] + rest)
}

spec fn is_in(chain: [Bush], bushes: [Bush]) -> Bool {
  every bush in chain { bushes.has(bush) }
}

spec fn lead_to(chains: Chains, bushes: [Bush], pipe: Int) -> Bool {
  every socket, chain in chains { steps_down(socket, chain, pipe) and is_in(chain, bushes) }
}

spec fn is_shortest(chains: Chains, bushes: [Bush], pipe: Mm) -> Bool {
  lead_to(chains, bushes, pipe)
    and chains.has(pipe)
    and chains[pipe].size == 0
    and every bush in bushes { is_no_help(bush, chains) }
}

spec fn are_shortest(chains: [Chains], bushes: [Bush], pipes: [Mm]) -> Bool {
  chains.size == pipes.size and every i, pipe in pipes { is_shortest(chains[i], bushes, pipe) }
}

proof fn no_chain_is_better(chains: Chains, bushes: [Bush], pipe: Mm, socket: Mm, other: [Bush]) {
  require is_shortest(chains, bushes, pipe)
  require steps_down(socket, other, pipe) and is_in(other, bushes)
  claim chains.get(socket) is some(known) and is_no_longer(known, other)

  if other.first() is some(first) {
    no_chain_is_better(chains, bushes, pipe, first.socket.diameter, other[1..])
  }
}

// The outlets are the fitting's sockets, with the fitting this way around.
spec fn is_set(built: Assembly, is_turned: Bool) -> Bool {
  outlets = built.outlets
  sockets = built.fitting.sockets
  outlets.size == sockets.size
    and outlets[0].socket == sockets[if is_turned { 1 } else { 0 }]
    and outlets[1].socket == sockets[if is_turned { 0 } else { 1 }]
    and (outlets.size == 2 or outlets[2].socket == sockets[2])
}

spec fn is_from(built: Assembly, fittings: [Fitting], shape: Shape) -> Bool {
  fittings.has(built.fitting)
    and built.fitting.shape == shape
    and (is_set(built, false) or is_set(built, true))
}

// Each outlet has the known chain for its socket.
spec fn has_chains(built: Assembly, chains: [Chains]) -> Bool {
  built.outlets.size == chains.size
    and every i, outlet in built.outlets { chains[i].get(outlet.socket.diameter) == outlet.bushes }
}

// Each outlet's socket has a known chain, which is no longer than the outlet's.
spec fn is_matched(built: Assembly, chains: [Chains]) -> Bool {
  built.outlets.size == chains.size and every i, outlet in built.outlets {
    chains[i].get(outlet.socket.diameter) is some(known) and is_no_longer(known, outlet.bushes)
  }
}

spec fn is_made_of(built: Assembly, fittings: [Fitting], shape: Shape, chains: [Chains]) -> Bool {
  is_from(built, fittings, shape) and has_chains(built, chains)
}

spec fn is_rival(built: Assembly, fittings: [Fitting], shape: Shape, chains: [Chains]) -> Bool {
  is_from(built, fittings, shape) and is_matched(built, chains)
}

spec fn beats_rivals(best: Assembly?, fittings: [Fitting], shape: Shape, chains: [Chains]) -> Bool {
  every other: Assembly {
    if is_rival(other, fittings, shape, chains) { beats(best, other) }
  }
}

proof fn any_is_a_rival(
  other: Assembly,
  stock: Catalog,
  shape: Shape,
  pipes: [Mm],
  chains: [Chains],
) {
  require are_shortest(chains, stock.bushes, pipes)
  require suits(other, shape, pipes) and is_stocked(other, stock)
  claim is_rival(other, stock.fittings, shape, chains)

  prove every i, outlet in other.outlets {
    chains[i].get(outlet.socket.diameter) is some(known) and is_no_longer(known, outlet.bushes)
  } by {
    no_chain_is_better(chains[i], stock.bushes, pipes[i], outlet.socket.diameter, outlet.bushes)
  }
}

proof fn outlet_by_outlet(built: Assembly, other: Assembly, chains: [Chains]) {
  require built.fitting == other.fitting and has_chains(built, chains) and is_matched(other, chains)
  require (is_set(built, false) and is_set(other, false))
    or (is_set(built, true) and is_set(other, true))
  claim beats(built, other)

  sums_follow(built.outlets, other.outlets)
}

proof fn sums_follow(a: [Outlet], b: [Outlet]) {
  require a.size == b.size
  require every i, outlet in a {
    outlet.bushes.size < b[i].bushes.size
      or (outlet.bushes.size == b[i].bushes.size and reach(outlet) <= reach(b[i]))
  }

  claim a.sum(outlet => outlet.bushes.size) <= b.sum(outlet => outlet.bushes.size)
  claim a.sum(outlet => outlet.bushes.size) < b.sum(outlet => outlet.bushes.size)
    or a.sum(outlet => reach(outlet)) <= b.sum(outlet => reach(outlet))

  if a.size > 0 { sums_follow(a[..a.size - 1], b[..b.size - 1]) }
}

proof fn made_suits(built: Assembly, stock: Catalog, shape: Shape, pipes: [Mm], chains: [Chains]) {
  require are_shortest(chains, stock.bushes, pipes)
    and is_made_of(built, stock.fittings, shape, chains)
  claim suits(built, shape, pipes) and is_stocked(built, stock)
}

// The new outlet is the same size as the old, and takes the same pipe.
spec fn can_replace(new: Outlet, outlet: Outlet, chains: Chains, bushes: [Bush]) -> Bool {
  new.socket == outlet.socket
    and new.bushes.size == outlet.bushes.size
    and reach(new) == reach(outlet)
    and every pipe: Mm {
      if lead_to(chains, bushes, pipe) and takes(outlet, pipe) and is_in(outlet.bushes, bushes) {
        takes(new, pipe) and is_in(new.bushes, bushes)
      }
    }
}

proof fn swap_replaces(
  outlet: Outlet,
  before: Outlet,
  after: Outlet,
  at: Int,
  bush: Bush,
  chains: Chains,
  bushes: [Bush],
) {
  require can_replace(before, outlet, chains, bushes) and 0 <= at < before.bushes.size
  require bushes.has(bush) and bush.spigot == before.bushes[at].spigot
  require chains.get(bush.socket.diameter) is some(rest)
    and after.bushes == before.bushes[..at] + [bush] + rest
  require after.socket == outlet.socket
    and after.bushes.size == outlet.bushes.size
    and reach(after) == reach(outlet)
  claim can_replace(after, outlet, chains, bushes)
}

proof fn replacing_keeps(
  new: Assembly,
  built: Assembly,
  stock: Catalog,
  shape: Shape,
  pipes: [Mm],
  chains: [Chains],
) {
  require are_shortest(chains, stock.bushes, pipes)
  require suits(built, shape, pipes) and is_stocked(built, stock)
  require new.fitting == built.fitting and new.outlets.size == pipes.size
  require every i in 0..pipes.size {
    can_replace(new.outlets[i], built.outlets[i], chains[i], stock.bushes)
  }

  claim suits(new, shape, pipes) and is_stocked(new, stock)
  claim beats(new, built)

  prove every i, outlet in new.outlets {
    takes(outlet, pipes[i]) and is_in(outlet.bushes, stock.bushes)
  }

  sums_follow(new.outlets, built.outlets)
}
