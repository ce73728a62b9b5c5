import random
import ./challenge
import ./rule { life }

fn new_attempt(level: challenge.Level) -> Attempt {
  var rng = random.new(1)
  Attempt.new(Challenge.make(life, level, edit rng) else panic("none was found"))
}

test "the known flip solves it at the deadline, and time stops there" {
  var attempt = new_attempt(3)
  attempt.go_to(100)
  expect attempt.experiment.generation() == 4 and not attempt.is_solved()
  attempt.flip(attempt.challenge.solution)
  attempt.go_to(3)
  expect not attempt.is_solved()
  attempt.go_to(100)
  expect attempt.is_solved()
  attempt.undo_flip()
  expect not attempt.is_solved()
}

test "as many flips are accepted as the challenge says" {
  var attempt = new_attempt(each(1, 2)), accepted = 0
  for y in 0..challenge.height {
    for x in 0..challenge.width {
      attempt.flip(Cell { x, y })
      attempt.go_to(100)
      if attempt.is_solved() { accepted += 1 }
    }
  }

  expect accepted == attempt.challenge.solution_count
}
