import ./catalog
import ./samples { shop }

fn stock_of(rows: Str) -> Catalog { catalog.read("code,kind,size,face,depth\n{rows}") }

fn codes(stock: Catalog, shape: Shape, pipes: [Mm]) -> Text {
  chosen = choose(stock, shape, pipes) else return "none"
  chosen.parts().map(part => part.code).join(" ")
}

test "one part is used where the shop has it, either way around" {
  expect codes(shop(), :elbow, [22, 22]) == "E22"
  expect codes(shop(), :elbow, [15, 22]) == "E22-15"
  expect codes(shop(), :straight, [22, 22]) == "C22"
  expect codes(shop(), :straight, [22, 28]) == "R28-22"
  expect codes(shop(), :tee, [22, 22, 15]) == "T22-22-15"
  expect codes(shop(), :tee, [15, 22, 15]) == "T22-15-15"
}

test "bushes make up a size that the shop doesn't have" {
  expect codes(shop(), :elbow, [28, 22]) == "E28 B28-22"
  expect codes(shop(), :elbow, [15, 28]) == "E28 B28-22 B22-15"
  expect codes(shop(), :tee, [28, 28, 15]) == "T28-28-22 B22-15"
  expect codes(shop(), :tee, [22, 15, 22]) == "T22 B22-15"
  expect codes(shop(), :elbow, [35, 35]) == "none"
}

test "the most compact part wins, and then the first" {
  expect codes(stock_of("L,elbow,15,40,11\nS,elbow,15,20,11\nT,elbow,15,20,11"), :elbow, [15, 15])
    == "S"
}

test "a bush moves the mouth out, and sets how far the pipe enters" {
  chosen = choose(shop(), :elbow, [15, 28]) else panic("the shop has the parts")

  // The elbow's socket ends 16 from its center, the first bush's at 40, and the second's at 61.
  expect chosen.joints.map(joint => joint.mouth())
    == [Socket { diameter: 15, face: 72, depth: 11 }, Socket { diameter: 28, face: 35, depth: 19 }]
}

test "a short bush doesn't make the fitting any shorter" {
  chosen = choose(stock_of("E,elbow,22,28,16\nB,bush,22x15,12,10"), :elbow, [15, 22])
    else panic("the shop has the parts")
  expect chosen.joints[0].mouth() == Socket { diameter: 15, face: 28, depth: 14 }
}

type Bore = Int where 1 <= it <= 4

// Tries every sequence of bushes.
fn fewest_bushes(socket: Int, pipe: Int, bushes: [(Bore, Bore)]) -> Int? {
  if socket == pipe { return 0 }
  fitting = bushes.filter(((spigot, inner)) => spigot == socket and inner < spigot)
  1 + try fitting.filter_map(((_, inner)) => fewest_bushes(inner, pipe, bushes)).min()
}

test "a tee is found whenever one can be made, with the fewest parts" (
  tees: List<[Bore; 3]>,
  bushes: List<(Bore, Bore)>,
  pipes: [Bore; 3],
) {
  var rows = "", counts = List<Int>()
  for i, (spigot, inner) in bushes {
    if inner < spigot { rows.add("B{i},bush,{spigot}x{inner},30,10\n") }
  }

  for i, tee in tees {
    rows.add("T{i},tee,{tee[0]}x{tee[1]}x{tee[2]},30,10\n")
    for (first, second) in [(0, 1), (1, 0)] {
      a = fewest_bushes(tee[first], pipes[0], bushes) else continue
      b = fewest_bushes(tee[second], pipes[1], bushes) else continue
      c = fewest_bushes(tee[2], pipes[2], bushes) else continue
      counts.push(1 + a + b + c)
    }
  }

  chosen = choose(stock_of(rows), :tee, [pipes[0], pipes[1], pipes[2]])
  expect chosen.map(found => found.parts().size) == counts.min()
}
