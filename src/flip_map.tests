import random
import ./model { Model }
import ./rule { life }

type SmallSide = Int where 1 <= it <= 7
type ShortLookAhead = Int where 1 <= it <= 12

fn scattered(width: Int, height: Int, seed: u8) -> Frozen<Grid> {
  var rng = random.new(seed)
  Frozen.of(Grid.scattered(width, height, 35, edit rng))
}

fn FlipMap.cells(self) -> List<Cell> {
  width = @start.value.width
  List.filled_by(width * @start.value.height, i => Cell { x: i % width, y: i / width })
}

fn FlipMap.known(self) -> List<Cell> { @cells().filter(cell => @outcome(cell) is not none) }

test "however the work is cut up, each outcome is the model's, and the map is completed" (
  width: SmallSide,
  height: SmallSide,
  seed: u8,
  other_rule: Rule?,
  look_ahead: ShortLookAhead,
  slices: [u8; 4],
) {
  (start, chosen) = (scattered(width, height, seed), other_rule else life)
  model = Model { rule: chosen, olds: [start.value.rows], x: 0, y: 0 }
  var map = FlipMap.new(start, chosen, look_ahead)
  wanted = Map.of(map.cells(), cell => (cell, model.outcome(cell.x, cell.y, look_ahead)))
  for steps in slices {
    map.work(Cell { x: steps % width, y: steps % height }, steps)
    for cell in map.known() { expect map.outcome(cell) == wanted[cell] }
    expect map.is_complete() == (map.known().size == width * height)
  }

  map.work(Cell { x: 0, y: 0 }, width * height * (look_ahead + 1))
  expect map.is_complete()
  for cell, outcome in wanted { expect map.outcome(cell) == outcome }
}

// On an empty grid every flip takes two steps: one to begin it, and one in which it heals.
test "the map fills in around the cursor, across the edges, and follows it when it moves" {
  empty = Grid.empty(9, 7)
  var map = FlipMap.new(Frozen.of(empty), life, 100)
  (corner, middle) = (Cell { x: 0, y: 0 }, empty.center())
  map.work(corner, 2)
  expect map.known() == [corner]
  map.work(corner, 2 * 8)
  expect map.known() == map.cells().filter(cell => cell.x is 0 | 1 | 8 and cell.y is 0 | 1 | 6)
  map.work(middle, 2)
  expect map.known().size == 10 and map.known().has(middle)
}
