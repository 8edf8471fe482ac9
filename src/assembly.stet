// Chooses the fitting for one junction, and the bushes that bring its sockets down to the pipes.
import ./catalog { Bush, Catalog, Fitting, Part, Shape }
import ./cutting { Mm, Socket }

// A socket of a fitting, and the bushes that go into it, from the fitting outward.
pub data Joint { socket: Socket, bushes: List<Bush> }

// There's a joint for each pipe, in the order that the pipes were given.
pub data Assembly { fitting: Fitting, joints: List<Joint> }

// Each bush goes into a socket of its spigot's size, and the last socket is the pipe's size.
pub spec fn steps_down(socket: Int, bushes: [Bush], pipe: Int) -> Bool {
  if bushes.size == 0 { return socket == pipe }
  bushes[0].spigot == socket
    and bushes[bushes.size - 1].socket.diameter == pipe
    and every i in 1..bushes.size { bushes[i].spigot == bushes[i - 1].socket.diameter }
}

pub spec fn takes(joint: Joint, pipe: Int) -> Bool {
  steps_down(joint.socket.diameter, joint.bushes, pipe)
}

// How far the outer end of a joint's bush is from the center of the fitting. It stands on the
// bottom of the socket before it.
spec fn outer_end(joint: Joint, bush: Int) -> Int {
  require 0 <= bush < joint.bushes.size

  inner = joint.bushes[..bush].sum(other => other.socket.face - other.socket.depth)
  joint.socket.face - joint.socket.depth + inner + joint.bushes[bush].socket.face
}

// The socket that the pipe itself meets, measured from the center of the fitting.
pub fn Joint.mouth(self) -> Socket {
  claim result.diameter
    == if @bushes.size == 0 { @socket.diameter } else { @bushes[@bushes.size - 1].socket.diameter }
  claim result.face - result.depth
    == @socket.face - @socket.depth + @bushes.sum(bush => bush.socket.face - bush.socket.depth)

  // No part stands out past the mouth, and some part reaches it.
  claim result.face >= @socket.face
  claim every i in 0..@bushes.size { outer_end(self, i) <= result.face }
  claim result.face == @socket.face
    or any i in 0..@bushes.size { outer_end(self, i) == result.face }
  claim if @bushes.last() is some(bush) {
    result.depth >= bush.socket.depth
  } else {
    result == @socket
  }

  var mouth = @socket
  for bush in @bushes {
    bottom = mouth.allowance() + bush.socket.allowance()

    // A short bush sinks below the mouth of the socket that it's in.
    face = max(mouth.face, bottom + bush.socket.depth)
    mouth = Socket { diameter: bush.socket.diameter, face, depth: face - bottom }
  }

  mouth
}

pub fn Assembly.parts(self) -> List<Part> {
  [@fitting.part] + @joints.flat_map(joint => joint.bushes.map(bush => bush.part))
}

// Returns the assembly with the fewest parts, and of those the most compact. A tie goes to the
// earlier row of the table. `pipes` are in the order of a Fitting's sockets.
pub fn choose(stock: Catalog, shape: Shape, pipes: [Mm]) -> Assembly? {
  require pipes.size == shape.outlets
  claim if result is some(chosen) { suits(chosen, shape, pipes) }
  claim if result is some(chosen) { is_stocked(chosen, stock) }

  chains = pipes.map(pipe => chains_down_to(pipe, stock.bushes))
  var best: Assembly? = none
  for fitting in stock.fittings {
    if fitting.shape != shape { continue }
    for is_turned in [false, true] {
      candidate = assemble(fitting, is_turned, chains) else continue
      if best is some(rival) and rival.bulk() <= candidate.bulk() { continue }
      best = candidate
    }
  }

  Assembly { fitting, joints } = try best
  Assembly {
    fitting,
    joints: List.filled_by(
      joints.size,
      i => with_earliest_bushes(joints[i], chains[i], stock.bushes),
    ),
  }
}

// The assembly uses each socket of its fitting once, with a tee's branch as the branch, and takes
// these pipes.
pub spec fn suits(chosen: Assembly, shape: Shape, pipes: [Mm]) -> Bool {
  joints = chosen.joints
  sockets = chosen.fitting.sockets
  chosen.fitting.shape == shape
    and joints.size == pipes.size == sockets.size
    and ((joints[0].socket == sockets[0] and joints[1].socket == sockets[1])
      or (joints[0].socket == sockets[1] and joints[1].socket == sockets[0]))
    and (joints.size == 2 or joints[2].socket == sockets[2])
    and every i in 0..pipes.size { takes(joints[i], pipes[i]) }
}

pub spec fn is_stocked(chosen: Assembly, stock: Catalog) -> Bool {
  stock.fittings.has(chosen.fitting) and every joint in chosen.joints {
    every bush in joint.bushes { stock.bushes.has(bush) }
  }
}

fn Assembly.bulk(self) -> (Int, Int) {
  (@joints.sum(joint => joint.bushes.size), @joints.sum(joint => joint.mouth().face))
}

// For each size of socket, the bushes that bring it down to one size of pipe.
type Chains = Map<Mm, List<Bush>>

// Any fitting can be turned around, which swaps its first two sockets.
fn assemble(fitting: Fitting, is_turned: Bool, chains: [Chains]) -> Assembly? {
  var sockets = fitting.sockets, joints = List<Joint>()
  if is_turned { sockets.swap(0, 1) }
  for i, socket in sockets {
    joints.push(Joint { socket, bushes: try chains[i].get(socket.diameter) })
  }

  Assembly { fitting, joints }
}

// A longer bush is just as compact if it's hidden inside another part, so the shortest chain may
// tie with earlier rows of the table. This swaps those in, from the fitting outward.
fn with_earliest_bushes(joint: Joint, chains: Chains, bushes: [Bush]) -> Joint {
  var earliest = joint
  for at in 0..joint.bushes.size {
    for bush in bushes {
      if bush.spigot != earliest.bushes[at].spigot { continue }
      rest = chains.get(bush.socket.diameter) else continue
      other = Joint { socket: joint.socket, bushes: earliest.bushes[..at] + [bush] + rest }
      if other.bushes.size == joint.bushes.size and other.mouth().face == joint.mouth().face {
        earliest = other
        break
      }
    }
  }

  earliest
}

fn chains_down_to(pipe: Mm, bushes: [Bush]) -> Chains {
  claim every socket, chain in result { steps_down(socket, chain, pipe) }
  claim every _, chain in result {
    every bush in chain { bushes.has(bush) }
  }

  var chains = Chains()
  chains[pipe] = []

  // Going up by size means that the best chain below a bush is known before the bush is tried.
  for bush in bushes.sorted_by(each_bush => each_bush.spigot) {
    rest = chains.get(bush.socket.diameter) else continue
    chain = [bush] + rest
    if chains.get(bush.spigot) is some(rival) and chain_bulk(rival) <= chain_bulk(chain) {
      continue
    }

    chains[bush.spigot] = chain
  }

  chains
}

// The number of bushes, and their length once they're pushed together. The last one needn't be the
// one that reaches furthest, since it may sink into the one before.
fn chain_bulk(chain: [Bush]) -> (Int, Int) {
  var length = 0
  for bush in reverse chain {
    length = max(bush.socket.face, bush.socket.allowance() + length)
  }

  (chain.size, length)
}
