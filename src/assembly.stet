// Chooses the fitting for one junction, and the bushes that bring its sockets down to the pipes.
import ./catalog { Bush, Catalog, Fitting, Part, Shape }
import ./cutting { Mm, Socket }

part proofs/assembly

// A socket of a fitting, and the bushes that go into it, from the fitting outward.
pub data Outlet { socket: Socket, bushes: List<Bush> }

// There's an outlet for each pipe, in the order that the pipes were given.
pub data Assembly { fitting: Fitting, outlets: List<Outlet> }

// Each bush goes into a socket of its spigot's size, and the last socket is the pipe's size.
pub spec fn steps_down(socket: Int, bushes: [Bush], pipe: Int) -> Bool {
  if bushes.size == 0 { return socket == pipe }
  bushes[0].spigot == socket
    and bushes[bushes.size - 1].socket.diameter == pipe
    and every i in 1..bushes.size { bushes[i].spigot == bushes[i - 1].socket.diameter }
}

pub spec fn takes(outlet: Outlet, pipe: Int) -> Bool {
  steps_down(outlet.socket.diameter, outlet.bushes, pipe)
}

// How far the outer end of an outlet's bush is from the center of the fitting. It stands on the
// bottom of the socket before it.
spec fn outer_end(outlet: Outlet, bush: Int) -> Int {
  require 0 <= bush < outlet.bushes.size

  inner = outlet.bushes[..bush].sum(other => other.socket.face - other.socket.depth)
  outlet.socket.face - outlet.socket.depth + inner + outlet.bushes[bush].socket.face
}

// The length of some bushes once they're pushed together.
spec fn stacked(bushes: [Bush]) -> Int {
  first = bushes.first() else return 0
  max(first.socket.face, first.socket.face - first.socket.depth + stacked(bushes[1..]))
}

// How far an outlet reaches from the center of its fitting.
spec fn reach(outlet: Outlet) -> Int {
  max(outlet.socket.face, outlet.socket.face - outlet.socket.depth + stacked(outlet.bushes))
}

// The socket that the pipe itself meets, measured from the center of the fitting.
pub fn Outlet.mouth(self) -> Socket {
  claim result.diameter
    == if @bushes.size == 0 { @socket.diameter } else { @bushes[@bushes.size - 1].socket.diameter }
  claim result.face - result.depth
    == @socket.face - @socket.depth + @bushes.sum(bush => bush.socket.face - bush.socket.depth)
  claim result.face == reach(self)
  claim if @bushes.last() is some(bush) {
    result.depth >= bush.socket.depth
  } else {
    result == @socket
  }

  // No part stands out past the mouth, and some part reaches it.
  claim result.face >= @socket.face
  claim every i in 0..@bushes.size { outer_end(self, i) <= result.face }
  claim result.face == @socket.face
    or any i in 0..@bushes.size { outer_end(self, i) == result.face }

  var mouth = @socket
  for at, bush in @bushes {
    invariant reach(self) == max(mouth.face, mouth.face - mouth.depth + stacked(@bushes[at..]))

    bottom = mouth.allowance() + bush.socket.allowance()

    // A short bush sinks below the mouth of the socket that it's in.
    face = max(mouth.face, bottom + bush.socket.depth)
    mouth = Socket { diameter: bush.socket.diameter, face, depth: face - bottom }
  }

  mouth
}

pub fn Assembly.parts(self) -> List<Part> {
  [@fitting.part] + @outlets.flat_map(outlet => outlet.bushes.map(bush => bush.part))
}

// Returns the assembly with the fewest parts, and of those the most compact. A tie goes to the
// earlier row of the table. `pipes` are in the order of a Fitting's sockets.
pub fn choose(stock: Catalog, shape: Shape, pipes: [Mm]) -> Assembly? {
  require pipes.size == shape.outlets
  claim if result is some(chosen) { suits(chosen, shape, pipes) }
  claim if result is some(chosen) { is_stocked(chosen, stock) }

  // If the table allows any assembly, then one is found, and it's at least as good.
  claim every other: Assembly {
    if suits(other, shape, pipes) and is_stocked(other, stock) { beats(result, other) }
  }

  chains = pipes.map(pipe => chains_down_to(pipe, stock.bushes))
  prove every other: Assembly {
    if suits(other, shape, pipes) and is_stocked(other, stock) {
      is_rival(other, stock.fittings, shape, chains)
    }
  } by {
    any_is_a_rival(other, stock, shape, pipes, chains)
  }

  best = try most_compact(stock.fittings, shape, chains)
  spec found = best
  proof made_suits(found, stock, shape, pipes, chains)
  outlets =
    List.filled_by(pipes.size, i => with_earliest_bushes(best.outlets[i], chains[i], stock.bushes))
  chosen = Assembly { fitting: best.fitting, outlets }
  proof replacing_keeps(chosen, found, stock, shape, pipes, chains)
  chosen
}

fn most_compact(fittings: [Fitting], shape: Shape, chains: [Chains]) -> Assembly? {
  require chains.size == shape.outlets
  claim if result is some(best) { is_made_of(best, fittings, shape, chains) }
  claim beats_rivals(result, fittings, shape, chains)

  var best: Assembly? = none
  for fitting in fittings {
    if fitting.shape != shape { continue }
    best = better(best, assemble(fitting, false, chains))
    best = better(best, assemble(fitting, true, chains))
  }

  best
}

// A tie goes to the first.
fn better(take first: Assembly?, take second: Assembly?) -> Assembly? {
  claim result == first or result == second
  claim every other: Assembly {
    if beats(first, other) or beats(second, other) { beats(result, other) }
  }

  candidate = second else return first
  if first is some(rival) and rival.bulk() <= candidate.bulk() { first } else { candidate }
}

// The assembly uses each socket of its fitting once, with a tee's branch as the branch, and takes
// these pipes.
pub spec fn suits(chosen: Assembly, shape: Shape, pipes: [Mm]) -> Bool {
  outlets = chosen.outlets
  sockets = chosen.fitting.sockets
  chosen.fitting.shape == shape
    and outlets.size == pipes.size == sockets.size
    and ((outlets[0].socket == sockets[0] and outlets[1].socket == sockets[1])
      or (outlets[0].socket == sockets[1] and outlets[1].socket == sockets[0]))
    and (outlets.size == 2 or outlets[2].socket == sockets[2])
    and every i in 0..pipes.size { takes(outlets[i], pipes[i]) }
}

pub spec fn is_stocked(chosen: Assembly, stock: Catalog) -> Bool {
  stock.fittings.has(chosen.fitting) and every outlet in chosen.outlets {
    every bush in outlet.bushes { stock.bushes.has(bush) }
  }
}

spec fn bush_count(built: Assembly) -> Int { built.outlets.sum(outlet => outlet.bushes.size) }
spec fn total_reach(built: Assembly) -> Int { built.outlets.sum(outlet => reach(outlet)) }

// One was found, and it has fewer parts than the other, or as many and is at least as compact.
pub spec fn beats(found: Assembly?, other: Assembly) -> Bool {
  own = found else return false
  bush_count(own) < bush_count(other)
    or (bush_count(own) == bush_count(other) and total_reach(own) <= total_reach(other))
}

fn Assembly.bulk(self) -> (Int, Int) {
  claim result.0 == bush_count(self) and result.1 == total_reach(self)

  (@outlets.sum(outlet => outlet.bushes.size), @outlets.sum(outlet => outlet.mouth().face))
}

// For each size of socket, the bushes that bring it down to one size of pipe.
type Chains = Map<Mm, List<Bush>>

// Any fitting can be turned around, which swaps its first two sockets.
fn assemble(fitting: Fitting, is_turned: Bool, chains: [Chains]) -> Assembly? {
  require chains.size == fitting.sockets.size
  claim if result is some(built) {
    built.fitting == fitting and is_set(built, is_turned) and has_chains(built, chains)
  }

  claim every other: Assembly {
    if other.fitting == fitting and is_set(other, is_turned) and is_matched(other, chains) {
      beats(result, other)
    }
  } by {
    if result is some(built) { outlet_by_outlet(built, other, chains) }
  }

  var sockets = fitting.sockets, outlets = List<Outlet>()
  if is_turned { sockets.swap(0, 1) }
  for i, socket in sockets {
    outlets.push(Outlet { socket, bushes: try chains[i].get(socket.diameter) })
  }

  Assembly { fitting, outlets }
}

// A longer bush is just as compact if it's hidden inside another part, so the shortest chain may
// tie with earlier rows of the table. This swaps those in, from the fitting outward.
fn with_earliest_bushes(outlet: Outlet, chains: Chains, bushes: [Bush]) -> Outlet {
  claim can_replace(result, outlet, chains, bushes)

  var earliest = outlet
  for at in 0..outlet.bushes.size {
    for bush in bushes {
      if bush.spigot != earliest.bushes[at].spigot { continue }
      rest = chains.get(bush.socket.diameter) else continue
      other = Outlet { socket: outlet.socket, bushes: earliest.bushes[..at] + [bush] + rest }
      if other.bushes.size == outlet.bushes.size and other.mouth().face == outlet.mouth().face {
        proof swap_replaces(outlet, earliest, other, at, bush, chains, bushes)
        earliest = other
        break
      }
    }
  }

  earliest
}

fn chains_down_to(pipe: Mm, bushes: [Bush]) -> Chains {
  claim every socket, chain in result { steps_down(socket, chain, pipe) }
  claim every _, chain in result {
    every bush in chain { bushes.has(bush) }
  }

  claim result.has(pipe) and result[pipe].size == 0
  claim every bush in bushes { is_no_help(bush, result) }

  var chains = Chains()
  chains[pipe] = []

  // Going up by size means that the best chain below a bush is known before the bush is tried.
  rising = bushes.sorted_by(each_bush => each_bush.spigot)
  for at, bush in rising {
    invariant every done in rising[..at] { is_no_help(done, chains) }

    rest = chains.get(bush.socket.diameter) else continue
    chain = [bush] + rest
    if chains.get(bush.spigot) is some(rival) and chain_bulk(rival) <= chain_bulk(chain) {
      continue
    }

    spec before = chains
    chains[bush.spigot] = chain
    prove is_no_help(bush, chains)
    prove every done in rising[..at] { is_no_help(done, chains) } by {
      prove done.socket.diameter < done.spigot <= bush.spigot
      prove is_no_help(done, before)
      prove chains.get(done.socket.diameter) == before.get(done.socket.diameter)
      cases done.spigot == bush.spigot
    }
  }

  chains
}

// The number of bushes, and their length once they're pushed together. The last one needn't be the
// one that reaches furthest, since it may sink into the one before.
fn chain_bulk(chain: [Bush]) -> (Int, Int) {
  claim result.0 == chain.size and result.1 == stacked(chain)

  var length = 0
  for bush in reverse chain {
    length = max(bush.socket.face, bush.socket.allowance() + length)
  }

  (chain.size, length)
}
