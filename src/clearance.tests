import ./geometry

fn spot(x: Int, y: Int) -> Spot { Spot { x: 1000 * x, y: 1000 * y } }

fn edge(x: Int, y: Int, to_x: Int, to_y: Int) -> Edge {
  Edge { from: spot(x, y), to: spot(to_x, to_y) }
}

test "edges may be exactly the gap apart, and no nearer" {
  (one, other) = each(
    (edge(0, 0, 9, 0), edge(2, 5, 4, 5)),  // side by side
    (edge(0, 0, 0, 9), edge(5, 4, 9, 7)),  // an end to a side
    (edge(0, 0, 1, 1), edge(4, 5, 9, 9)),  // end to end
    (edge(0, 0, 8, 6), edge(1, 7, 1, 7)),  // a point to a slope
  )
  expect one.clears_edge(other, 5000) and other.clears_edge(one, 5000)
  expect not one.clears_edge(other, 5001) and not other.clears_edge(one, 5001)
}

test "edges that cross aren't clear, though their ends are far apart" {
  expect not edge(0, 50, 99, 50).clears_edge(edge(50, 0, 50, 99), 1)
}

test "a block is solid" {
  block = Block { top_left: spot(10, 10), bottom_right: spot(50, 30) }
  expect not edge(20, 20, 22, 20).clears_block(block, 1)
  expect not edge(0, 20, 60, 20).clears_block(block, 1)
  expect edge(0, 35, 60, 35).clears_block(block, 5000)
  expect not edge(0, 35, 60, 35).clears_block(block, 5001)
}

// The claims would be true of checks that always said no. A small grid has many edges that touch,
// overlap or have no length.
type Coordinate = Int where 0 <= it <= 9
type Line = [Coordinate; 4]

// Measures to a thousand points along the edge, so it's at most 0.007 mm over.
fn measured(from: Edge, to: Block) -> F64 {
  (low, high) = (to.top_left.point(), to.bottom_right.point())
  distances = List.filled_by(1001, step => {
    here = from.from.point().toward(from.to.point(), F64(step) / 1000.0)
    here.distance(geometry.point(here.x.clamp(low.x, high.x), here.y.clamp(low.y, high.y)))
  })

  distances.min() else panic("there are points")
}

test "an edge clears a block by all the room that there is" (line: Line, corners: Line) {
  [x, y, other_x, other_y] = corners
  block = Block {
    top_left: spot(min(x, other_x), min(y, other_y)),
    bottom_right: spot(max(x, other_x), max(y, other_y)),
  }

  cut = edge(line[0], line[1], line[2], line[3])
  room = (1000.0 * measured(cut, block)).to_int() else panic("it's a small grid")
  if Gap.of(room - 8) is some(gap) { expect cut.clears_block(block, gap) }
  if Gap.of(room + 2) is some(gap) { expect not cut.clears_block(block, gap) }
}

test "an outline's last side counts too" {
  triangle = [spot(0, 0), spot(50, 0), spot(50, 50)]
  speck = [spot(24, 25)]
  expect not clears_outline(triangle, speck, 1000) and not clears_outline(speck, triangle, 1000)
  expect not clears_block(triangle, Block { top_left: speck[0], bottom_right: speck[0] }, 1000)
  expect clears_outline(triangle, speck, 700)
}
