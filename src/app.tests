import ./preset { Preset }

fn App.generation(self) -> Size { @experiment().generation() }

fn after(actions: [Action]) -> App {
  var app = App.new(1, (20, 16))
  for action in actions { app.apply(action) }
  app
}

fn App.has_state_of(self, other: App) -> Bool {
  (@sandbox(), @round, @level) == (other.sandbox(), other.round, other.level)
    and (@cursor(), @motion, @lens()) == (other.cursor(), other.motion, other.lens())
}

test "aiming pauses free play where it is" {
  app = after([:jump, :run_or_pause, :move(1, 0)])
  expect app.motion is :paused and app.generation() == 10
}

test "aiming or a hint takes a challenge back to generation 0, and only the hint drops the flip" {
  action: Action = each(:move(1, 0), :hint)
  var app = after([:new_challenge, :flip])
  for _ in 0..each(1, 2) { app.tick() }
  expect app.generation() > 0
  app.apply(action)
  expect app.generation() == 0 and app.motion is :paused
  expect (app.experiment().change is none) == (action is :hint)
}

test "a flip at a challenge's deadline is made at generation 0" {
  app = after([:new_challenge, :jump, :flip])
  expect app.generation() == 0 and app.experiment().change?.generation == 0
}

test "a flip or the answer shows both histories, and runs them" {
  app = after([:new_challenge, :change_lens, each(Action.flip, :answer)])
  expect app.lens() is :both and app.motion is :running
  expect app.experiment().change?.cell == app.cursor()
}

test "a challenge and a hint are shown with both histories, where the marks are" {
  expect after([:change_lens, :new_challenge]).lens() is :both
  expect after([:new_challenge, :change_lens, :hint]).lens() is :both
}

test "a solved challenge raises the level once, however often it's solved and however it's left" {
  var app = after([:new_challenge])
  app.aim((app.round else panic("no challenge")).attempt.challenge.solution)
  for _ in 0..each(1, 2) {
    for action in [Action.flip, :jump] { app.apply(action) }
  }

  if each(false, true) { app.apply(:leave_challenge) }
  for _ in 0..2 {
    app.apply(:new_challenge)
    expect app.round is not none and app.level == 2
  }
}

test "leaving a challenge aims at free play's flip, or else at its middle" {
  expect after([:move(3, 2), :flip, :new_challenge, :leave_challenge]).cursor()
    == Cell { x: 13, y: 10 }
  expect after([:move(3, 2), :new_challenge, :leave_challenge]).cursor() == Cell { x: 10, y: 8 }
}

test "a challenge's keys do nothing in free play" {
  actions: List<Action> = [:jump, :move(1, 1), :flip, :change_lens]
  expect after(actions + [each(Action.hint, :answer, :leave_challenge)])
    .has_state_of(after(actions))
}

test "if no challenge is found, it says so and changes nothing" {
  no_life: [Setup] = [:toggle(3), :switch_part, :toggle(2), :toggle(3)]
  before = after(no_life.map(setup => Action.set_up(setup)) + [:jump, :flip, :change_lens])
  var app = copy before
  app.apply(:new_challenge)
  expect app.notice is not none and app.has_state_of(before)
}

test "each way of setting up begins again, with no flip" {
  setup: Setup = each(:scatter, :sparser, :denser, :wipe, :toggle(6), :next_preset)
  app = after([:jump, :flip, :jump, :set_up(setup)])
  expect app.sandbox().original.furthest == 0 and app.sandbox().change is none
}

test "drawing changes the cursor's cell in the old history, and drops the flip" {
  app = after([:flip, :move(2, 1), :set_up(:draw)])
  expect app.sandbox().old_grid() == after([]).sandbox().old_grid().flipped(Cell { x: 12, y: 9 })
  expect app.sandbox().change is none
}

test "new cells keep the rule that was chosen" {
  setup: Setup = each(:scatter, :sparser, :denser, :wipe, :draw)
  app = after([:set_up(:toggle(1)), :set_up(setup)])
  expect app.sandbox().original.rule.notation() == "B13/S23"
}

test "the density changes by 5" {
  expect [Setup.sparser, :denser].map(setup => after([:set_up(setup)]).free_play.game.density)
    == [25, 35]
}

test "a wipe and the list of keys both pause" {
  expect after([:run_or_pause, each(Action.set_up(:wipe), :show_help)]).motion is :paused
}

test "an undo in a challenge takes back that flip, and not free play's" {
  app = after([:flip, :new_challenge, :flip, :undo_flip])
  expect app.experiment().change is none and app.sandbox().change is not none
}

test "a preset scatters at its own density" {
  app = after([Action.set_up(:next_preset); 4])
  expect app.sandbox().original.rule == Preset.maze.rule and app.free_play.game.density == 5
  expect 5 <= app.sandbox().old_grid().population() <= 30
}

test "a cursor that a smaller grid leaves behind goes to its middle" {
  var app = after([:move(9, 0)])
  app.room = (16, 18)
  app.apply(:set_up(each(:scatter, :wipe)))
  expect app.cursor() == Cell { x: 8, y: 9 }
}

test "the speed has five steps, and a challenge runs at half of it" {
  var app = after([Action.slower; 3]), speeds = List<Int>()
  for _ in 0..6 {
    speeds.push(app.speed())
    app.apply(:faster)
  }

  expect speeds == [2, 5, 10, 20, 40, 40]
  expect after([:new_challenge]).speed() == 5
}

test "either key for moving through time pauses it again" {
  expect after([:rewind_or_pause, each(Action.rewind_or_pause, :run_or_pause)]).motion is :paused
  expect after([:run_or_pause, :rewind_or_pause]).motion is :rewinding
}
