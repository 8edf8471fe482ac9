import random
import ./catalog
import ./samples { Cup, shop }

fn stock_of(rows: Str) -> Catalog { catalog.read("code,kind,size,face,depth\n{rows}") }

fn codes(stock: Catalog, shape: Shape, pipes: [Mm]) -> Text {
  chosen = choose(stock, shape, pipes) else return "none"
  chosen.parts().map(part => part.code).join(" ")
}

test "one part is used where the shop has it, either way around" {
  expect codes(shop(), :elbow, [22, 22]) == "E22"
  expect codes(shop(), :elbow, [15, 22]) == "E22-15"
  expect codes(shop(), :straight, [22, 22]) == "C22"
  expect codes(shop(), :straight, [22, 28]) == "R28-22"
  expect codes(shop(), :tee, [22, 22, 15]) == "T22-22-15"
  expect codes(shop(), :tee, [15, 22, 15]) == "T22-15-15"
}

test "bushes make up a size that the shop doesn't have" {
  expect codes(shop(), :elbow, [28, 22]) == "E28 B28-22"
  expect codes(shop(), :elbow, [15, 28]) == "E28 B28-22 B22-15"
  expect codes(shop(), :tee, [28, 28, 15]) == "T28-28-22 B22-15"
  expect codes(shop(), :tee, [22, 15, 22]) == "T22 B22-15"
  expect codes(shop(), :elbow, [35, 35]) == "none"
}

test "the most compact part wins, and then the first" {
  expect codes(stock_of("L,elbow,15,40,11\nS,elbow,15,20,11\nT,elbow,15,20,11"), :elbow, [15, 15])
    == "S"
}

test "a bush moves the mouth out, and sets how far the pipe enters" {
  chosen = choose(shop(), :elbow, [15, 28]) else panic("the shop has the parts")

  // The elbow's socket ends 16 from its center, the first bush's at 40, and the second's at 61.
  expect chosen.outlets.map(outlet => outlet.mouth())
    == [Socket { diameter: 15, face: 72, depth: 11 }, Socket { diameter: 28, face: 35, depth: 19 }]
}

test "a short bush doesn't make the fitting any shorter" {
  chosen = choose(stock_of("E,elbow,22,28,16\nB,bush,22x15,12,10"), :elbow, [15, 22])
    else panic("the shop has the parts")
  expect chosen.outlets[0].mouth() == Socket { diameter: 15, face: 28, depth: 14 }
}

test "a bush that sinks into another doesn't hide that one's length" {
  stock = stock_of("E35,elbow,35,23,7\nA,bush,35x28,41,20\nB,bush,35x28,33,9\nC,bush,28x22,11,5")
  expect codes(stock, :elbow, [35, 22]) == "E35 B C"
}

test "bushes that are hidden inside another part are equally compact, so the first wins" {
  in_fitting = stock_of("E,elbow,22,28,16\nA,bush,22x15,14,10\nB,bush,22x15,12,10")
  expect codes(in_fitting, :elbow, [22, 15]) == "E A"
  in_bush = stock_of("E,elbow,28,35,19\nA,bush,28x22,40,16\nB,bush,22x15,14,10\nC,bush,22x15,12,10")
  expect codes(in_bush, :elbow, [28, 15]) == "E A B"
}

type Bore = Int where 1 <= it <= 4

// Tries every sequence of bushes.
fn fewest_bushes(socket: Int, pipe: Int, bushes: [(Bore, Bore)]) -> Int? {
  if socket == pipe { return 0 }
  fitting = bushes.filter(((spigot, inner)) => spigot == socket and inner < spigot)
  1 + try fitting.filter_map(((_, inner)) => fewest_bushes(inner, pipe, bushes)).min()
}

test "a tee is found whenever one can be made, with the fewest parts" (
  tees: List<[Bore; 3]>,
  bushes: List<(Bore, Bore)>,
  pipes: [Bore; 3],
) {
  var rows = "", counts = List<Int>()
  for i, (spigot, inner) in bushes {
    if inner < spigot { rows.add("B{i},bush,{spigot}x{inner},30,10\n") }
  }

  for i, tee in tees {
    rows.add("T{i},tee,{tee[0]}x{tee[1]}x{tee[2]},30,10\n")
    for (first, second) in [(0, 1), (1, 0)] {
      a = fewest_bushes(tee[first], pipes[0], bushes) else continue
      b = fewest_bushes(tee[second], pipes[1], bushes) else continue
      c = fewest_bushes(tee[2], pipes[2], bushes) else continue
      counts.push(1 + a + b + c)
    }
  }

  chosen = choose(stock_of(rows), :tee, [pipes[0], pipes[1], pipes[2]])
  expect chosen.map(found => found.parts().size) == counts.min()
}

// Every way of bushing a socket down to a pipe, in the order of the table's rows.
fn every_chain(socket: Int, pipe: Int, bushes: [Bush]) -> List<List<Bush>> {
  if socket == pipe { return [[]] }
  bushes.filter(bush => bush.spigot == socket).flat_map(bush => {
    every_chain(bush.socket.diameter, pipe, bushes).map(rest => [bush] + rest)
  })
}

// Every way of giving each socket one of its chains.
fn every_set_of_outlets(sockets: [Socket], pipes: [Mm], bushes: [Bush]) -> List<List<Outlet>> {
  socket = sockets.first() else return [[]]
  others = every_set_of_outlets(sockets[1..], pipes[1..], bushes)
  every_chain(socket.diameter, pipes[0], bushes).flat_map(chain => {
    others.map(rest => [Outlet { socket, bushes: chain }] + rest)
  })
}

fn every_assembly(stock: Catalog, shape: Shape, pipes: [Mm]) -> List<Assembly> {
  var found = List<Assembly>()
  for fitting in stock.fittings.filter(candidate => candidate.shape == shape) {
    turned = [fitting.sockets[1], fitting.sockets[0]] + fitting.sockets[2..]
    for sockets in [fitting.sockets, turned] {
      for outlets in every_set_of_outlets(sockets, pipes, stock.bushes) {
        found.push(Assembly { fitting, outlets })
      }
    }
  }

  found
}

// The number of bushes, and how far the parts reach from the center, over all of the outlets.
fn size_of(built: Assembly) -> (Int, Int) {
  var count = 0, reach = 0
  for outlet in built.outlets {
    sockets = [outlet.socket] + outlet.bushes.map(bush => bush.socket)
    count += outlet.bushes.size
    reach += samples.measured(sockets.map(own => Cup { depth: own.depth, face: own.face })).1
  }

  (count, reach)
}

fn drawn_socket(edit rng: random.Rng, diameter: Mm) -> Socket {
  face = 1 + rng.below(9)
  Socket { diameter, face, depth: 1 + rng.below(face) }
}

// Most bushes go down by one size, so that there are long chains, and several to choose from.
fn drawn_stock(edit rng: random.Rng) -> Catalog {
  var stock = Catalog {}
  for i in 0..rng.below(7) {
    shape = Shape.all[rng.below(3)]
    var sockets = List<Socket>()
    for _ in 0..shape.outlets { sockets.push(drawn_socket(edit rng, 2 + rng.below(3))) }
    stock.fittings.push(Fitting { part: Part { code: "F{i}", description: "" }, shape, sockets })
  }

  for i in 0..rng.below(10) {
    spigot = 2 + rng.below(3)
    socket =
      drawn_socket(edit rng, spigot - 1 - if spigot > 2 and rng.below(6) == 0 { 1 } else { 0 })
    stock.bushes.push(Bush { part: Part { code: "B{i}", description: "" }, spigot, socket })
  }

  stock
}

test "the choice has the fewest parts, then the most compact, and then the earliest rows" (
  seed: u64,
) {
  set_time_limit(120s)
  var rng = random.new(seed)
  for _ in 0..50 {
    stock = drawn_stock(edit rng)
    shape = Shape.all[rng.below(3)]
    var pipes = List<Mm>()
    for _ in 0..shape.outlets { pipes.push(1 + rng.below(3)) }
    possible = every_assembly(stock, shape, pipes)
    least = possible.map(other => size_of(other)).min()
    expect choose(stock, shape, pipes) == possible.first_where(other => size_of(other) == least)
  }
}
