import ./preset { Preset }
import ./rule { life }

fn new_round() -> Round {
  var rng = random.new(1)
  Round.new(Challenge.make(life, 3, edit rng) else panic("none was found"))
}

fn Round.solve(edit self) {
  @try_flip(@attempt.challenge.solution)
  @go_to(100)
}

test "it's won once the deadline shows a solve, even after a hint" {
  var round = new_round(), rng = random.new(1)
  round.give_hint(edit rng)
  round.go_to(100)
  round.try_flip(round.attempt.challenge.solution)
  round.go_to(3)
  expect not round.is_won
  round.go_to(4)
  expect round.is_won
}

test "a win is kept" {
  var round = new_round()
  round.solve()
  round.solve()
  round.undo_flip()
  round.go_to(100)
  expect not round.attempt.is_solved() and round.is_won
  round.show_answer()
  round.go_to(100)
  expect round.is_won and round.tries == 2
}

test "a solve after the answer was shown isn't a win" {
  var round = new_round()
  round.show_answer()
  round.solve()
  expect round.attempt.is_solved() and not round.is_won
}

test "a hint doesn't give away where in it the solution is" {
  round = new_round()
  var middles = Set<Cell>(), rng = random.new(1)
  for _ in 0..300 {
    var hinted = copy round
    hinted.give_hint(edit rng)
    :first(middle) = hinted.hint else panic("no hint")
    middles.add(middle)
  }

  expect middles.size == 25
}

fn Round.square(self) -> Set<Cell> {
  (width, height) = (challenge.width, challenge.height)
  cells = List.filled_by(width * height, i => Cell { x: i % width, y: i / width })
  Set.of(cells.filter(cell => @is_marked(cell)))
}

fn Round.is_solved_by(self, cell: Cell) -> Bool {
  var played = copy self
  played.try_flip(cell)
  played.go_to(100)
  played.attempt.is_solved()
}

test "wherever the first hint is, the second holds the answer, and is its middle if it can be" {
  set_time_limit(120s)
  (preset, level) = (each(Preset.all), each(1, 4))
  var rng = random.new(level)
  found = Challenge.make(preset.rule, level, edit rng) else panic("none was found")
  grid = found.puzzle.start.value
  for place in 0..25 {
    middle = grid.moved(found.solution, place % 5 - 2, place / 5 - 2)
    var round = Round.new(found)
    round.hint = :first(middle)
    first = round.square()
    round.give_hint(edit rng)
    second = round.square()
    expect second.size == 9 and first.has_all(second)
    expect second.any(cell => round.is_solved_by(cell))

    inner = Set.of(List.filled_by(9, i => grid.moved(middle, i % 3 - 1, i / 3 - 1)))
    expect (second == inner) == inner.any(cell => round.is_solved_by(cell))

    // `square` lists its cells in the grid's reading order.
    first_that_works = second.keys().first_where(cell => round.is_solved_by(cell))
    round.show_answer()
    expect round.cursor
      == if second.has(found.solution) { found.solution } else { first_that_works }
  }
}
