import random
import ./rule { life }

test "a rewind shows what was there, on either side of a checkpoint" {
  var rng = random.new(1)
  var history = History.new(Grid.scattered(30, 20, 35, edit rng), life)
  var seen: List<Frozen<Grid>> = [history.now]
  for _ in 0..130 {
    history.advance()
    seen.push(history.now)
  }

  for generation in [130, 129, 128, 127, 65, 64, 63, 1, 0] {
    history.rewind_to(generation)
    expect history.now == seen[generation] and history.furthest == 130
  }

  for _ in 0..130 { history.advance() }
  expect history.now == seen[130] and history.checkpoints.size == 3
}
