// The state of the game, and what the player can do to it. It knows nothing about the screen.
import random { Rng }
import ./challenge { Challenge, Level }
import ./experiment { Experiment, is_same_setup }
import ./flip_map { FlipMap }
import ./free_play { FreePlay, Room, Setup }
import ./grid { Cell }
import ./playback { Lens, Playback }
import ./ranking
import ./round { Round, is_next_hint }

pub type Action =
  | run_or_pause
  | rewind_or_pause
  | step
  | step_back
  | jump
  | jump_back
  | go_back
  | slower
  | faster
  | move(right: i8, down: i8)
  | flip
  | undo_flip
  | change_lens
  | zoom
  | set_up(Setup)
  | bring_back
  | open_or_close_map
  | on_map(MapAction)
  | new_challenge
  | leave_challenge
  | hint
  | answer
  | show_help

// These need the map to be open.
pub type MapAction = change_look_ahead | best | next | slowest_to_heal

pub type Motion = paused | running | rewinding

const jump_size = 10

// Other modules change the game only through `apply`, `tick` and `work_on_map`, so their claims
// always hold.
pub type App {
  rng: Rng,
  // The width and height of the next scatter, which are what fits the window.
  pub room: Room,
  pub readonly free_play: FreePlay,
  // The challenge that's being played. It has its own cursor and playback.
  pub readonly round: Round? = none,
  // The level of the challenge that's being played, or else of the next.
  pub readonly level: Level,
  pub readonly motion: Motion = :paused,
  pub shows_help: Bool = false,
  // Why the last action did nothing.
  pub readonly notice: Text? = none,
}

pub fn App.new(seed: Int, room: Room, level: Level = 1) -> App {
  claim pauses_for_map(result)

  var rng = random.new(seed)
  free_play = FreePlay.new(room, edit rng)
  App { rng, room, free_play, level }
}

// The experiment that's on the screen.
pub fn App.experiment(self) -> read Experiment {
  if @round is some(round) { round.attempt.experiment } else { @free_play.game.experiment }
}

// Free play's experiment, even during a challenge.
pub fn App.sandbox(self) -> read Experiment { @free_play.game.experiment }

pub fn App.cursor(self) -> Cell {
  if @round is some(round) { round.cursor } else { @free_play.game.cursor }
}

fn App.playback(self) -> edit Playback {
  if edit @round is some(round) { round.playback } else { @free_play.playback }
}

pub fn App.lens(self) -> Lens { @playback().lens }

// The challenge, if the player is looking at its start.
pub fn App.aiming_round(self) -> read Round? {
  if @round is some(round) and round.attempt.experiment.generation() == 0 { round } else { none }
}

// The map, if it's on the screen.
pub fn App.map(self) -> read FlipMap? {
  if @round is none { @free_play.map_view.shown() } else { none }
}

// The map is about the old history, whichever was chosen before it was opened.
fn App.lens_in_use(self) -> Lens {
  if @map() is none { @lens() } else { :old_only }
}

// With both histories showing, this counts the new one.
pub fn App.population(self) -> Size {
  experiment = @experiment()
  grid = if @lens_in_use() is :old_only { experiment.old_grid() } else { experiment.new_grid() }
  grid.population()
}

// With both histories showing, this is about the old one, which is the one that a flip changes.
pub fn App.is_cursor_on_life(self) -> Bool {
  experiment = @experiment()
  grid = if @lens_in_use() is :new_only { experiment.new_grid() } else { experiment.old_grid() }
  grid.is_alive(@cursor())
}

// The level of the next challenge to be started.
fn App.next_level(self) -> Level {
  claim result == @level + Int(@round?.is_won == true)

  if @round is some(round) and round.is_won { @level + 1 } else { @level }
}

// Time stands still while the map is on the screen.
spec fn pauses_for_map(app: App) -> Bool { app.map() is none or app.motion is :paused }

// Whether this action replaces free play's game with a new one.
spec fn App.is_replaced_by(self, action: Action) -> Bool {
  @round is none and match action {
    :set_up(:switch_part) => false
    :set_up(:draw) => @sandbox().generation() == 0
    :set_up(_) => true
    else => false
  }
}

pub fn App.apply(edit self, action: Action) {
  // App.new makes this true, and every change keeps it so.
  claim if pauses_for_map(old self) { pauses_for_map(self) }

  // Free play is kept as it was during a challenge, and on the way in and out.
  claim if old @round is not none or @round is not none { @sandbox() == (old self).sandbox() }

  // So is every setting that a challenge doesn't show.
  claim if old @round is not none or @round is not none {
    @free_play.is_close_up == old @free_play.is_close_up
      and @free_play.game.density == old @free_play.game.density
      and @free_play.part == old @free_play.part
  }

  // Its speed and its choice of history come back as they were left.
  claim if old @round is not none or @round is not none {
    @free_play.playback == old @free_play.playback
  }

  // So does its map.
  claim if (old @round is not none or @round is not none) and pauses_for_map(old self) {
    @free_play.map_view == old @free_play.map_view
  }

  // Looking at the map changes neither history, nor the flip, nor the generation.
  claim if action is :open_or_close_map | :on_map(_) {
    @sandbox() == (old self).sandbox() and @round == old @round and @lens() == (old self).lens()
  }

  // The last map is only dropped for one of other cells, another rule or another look-ahead.
  claim if old @free_play.map_view.last is some(before) {
    @free_play.map_view.last is some(map)
      and (map == before or not map.is_about(before.start.value, before.rule, before.look_ahead))
  }

  claim if not @free_play.map_view.is_open {
    @free_play.map_view.last == old @free_play.map_view.last
  }

  // Only setting up or bringing back changes the old history, and only those, a flip or an undo
  // change the new one.
  claim if not (action is :set_up(_) | :bring_back) {
    @sandbox().original.start == (old self).sandbox().original.start
  }

  claim if not (action is :set_up(_) | :bring_back | :flip | :undo_flip) {
    is_same_setup(@sandbox(), (old self).sandbox())
  }

  // The cell that's flipped is the cursor's: now in free play, and at generation 0 in a challenge.
  claim if action is :flip {
    @experiment().change is some(change)
      and change.cell == (old self).cursor()
      and change.generation == if @round is none { (old self).sandbox().generation() } else { 0 }
  }

  claim if action is :undo_flip { @experiment().change is none }

  // Moving the cursor pauses. In a challenge it also goes back to generation 0.
  claim if action is :move(_, _) {
    @motion is :paused
      and @experiment().generation()
        == if @round is none { (old self).sandbox().generation() } else { 0 }
  }

  // A challenge is kept until it's left, or replaced by one under the rule of free play.
  claim if not (action is :new_challenge | :leave_challenge) {
    @round?.attempt.challenge == (old @round)?.attempt.challenge and @level == old @level
  }

  claim if @round != old @round and action is :new_challenge {
    @round is some(round)
      and round.puzzle().rule == @sandbox().original.rule
      and @level == (old self).next_level()
      and round.puzzle().deadline == min(@level + 1, 12)
  }

  claim if action is :leave_challenge { @round is none }

  // A challenge begins with no hint, and only asking changes its hints.
  claim if @round != old @round and action is :new_challenge {
    @round is some(round) and round.hint is :not_asked
  }

  claim if old @round is some(before)
      and not (action is :hint | :new_challenge | :leave_challenge) {
    @round is some(round) and round.hint == before.hint
  }

  // The first asking gives the first hint, and the next gives the second.
  claim if action is :hint and old @round is some(before) {
    @round is some(round) and is_next_hint(before.hint, round.hint)
  }

  // Asking costs neither a try nor a level, whether that's been earned or is still to be.
  claim if action is :hint {
    @round?.tries == (old @round)?.tries
      and @round?.saw_answer == (old @round)?.saw_answer
      and @next_level() == (old self).next_level()
  }

  // It shows the marks, with no flip, and leaves the cursor where it is.
  claim if action is :hint and @round is not none {
    @experiment().generation() == 0
      and @experiment().change is none
      and @lens() is :both
      and @motion is :paused
      and @cursor() == (old self).cursor()
  }

  // A level that was earned is never lost.
  claim @next_level() >= (old self).next_level()

  // The answer is flipped at the cursor. It works, and is in the square of where to look.
  claim if action is :answer and @round is some(round) {
    round.shows_a_marked_solution() and @experiment().change?.cell == @cursor()
  }

  // Once the answer has been asked for, that challenge can't earn a level.
  claim if action is :answer and @round is some(round) { round.saw_answer }
  claim if old @round is some(before) and before.saw_answer and action is not :new_challenge {
    @round?.saw_answer != false and @next_level() == (old self).next_level()
  }

  // Only solving a challenge raises the level, so leaving or skipping one keeps it.
  claim if action is :new_challenge | :leave_challenge { @next_level() == (old self).next_level() }

  // The rule is the one that was chosen, until a digit, a preset or bringing back changes it.
  claim if not (action is :set_up(:toggle(_) | :next_preset) | :bring_back) {
    @sandbox().original.rule == (old self).sandbox().original.rule
  }

  // Changing a neighbor count runs the same start again from generation 0, with no flip.
  claim if action is :set_up(:toggle(count)) and @round is none {
    @sandbox().original.start.value == (old self).sandbox().original.start.value
      and @sandbox().original.rule
        == (old self).sandbox().original.rule.toggled(old @free_play.part, count)
      and @sandbox().generation() == 0
      and @sandbox().change is none
  }

  // A game that's replaced is kept as the newest, and only the oldest of 20 makes room for it.
  claim if (old self).is_replaced_by(action) {
    @free_play.kept.size == min(old @free_play.kept.size + 1, 20)
      and @free_play.kept[0].value == old @free_play.game
      and every at in 1..@free_play.kept.size {
        @free_play.kept[at] == (old @free_play.kept)[at - 1]
      }
  }

  // No other action replaces a game or disturbs the kept ones, except bringing one back.
  claim if not (old self).is_replaced_by(action) and action is not :bring_back {
    @free_play.kept == old @free_play.kept
      and @sandbox().original.start == (old self).sandbox().original.start
      and @sandbox().original.rule == (old self).sandbox().original.rule
  }

  // That brings back exactly the newest, paused. It loses none: the one it leaves is the oldest.
  spec can_bring_back = old @round is none and old @free_play.kept.size > 0
  claim if action is :bring_back and can_bring_back {
    @free_play.game == (old @free_play.kept)[0].value
      and @motion is :paused
      and @free_play.kept.size == old @free_play.kept.size
      and @free_play.kept[@free_play.kept.size - 1].value == old @free_play.game
      and every at in 1..@free_play.kept.size {
        @free_play.kept[at - 1] == (old @free_play.kept)[at]
      }
  }

  claim if action is :bring_back and not can_bring_back {
    @notice is not none
      and @free_play.kept == old @free_play.kept
      and @free_play.game == old @free_play.game
      and @cursor() == (old self).cursor()
      and @motion == old @motion
  }

  claim if action is :bring_back {
    (@free_play.playback, @free_play.is_close_up)
        == (old @free_play.playback, old @free_play.is_close_up)
      and @free_play.map_view.is_open == old @free_play.map_view.is_open
      and @round == old @round
  }

  @notice = none
  if @round is none and closes_map(action) { @free_play.close_map() }

  match action {
    :run_or_pause => @motion = if @motion is :paused { :running } else { :paused }
    :rewind_or_pause => @motion = if @motion is :rewinding { :paused } else { :rewinding }
    :step => @pause_after(1)
    :step_back => @pause_after(-1)
    :jump => @pause_after(jump_size)
    :jump_back => @pause_after(-jump_size)
    :go_back => @go_back()
    :slower => @playback().slow_down()
    :faster => @playback().speed_up()
    :move(right, down) => @aim(@experiment().old_grid().moved(@cursor(), right, down))
    :flip => @flip()
    :undo_flip => if edit @round is some(round) {
      round.undo_flip()
    } else {
      @free_play.undo_flip()
    }
    :change_lens => @playback().change_lens()
    :zoom if @round is not none => @notice = "A challenge is always shown close up."
    :zoom => @free_play.is_close_up = not @free_play.is_close_up
    :set_up(_) | :bring_back if @round is not none =>
      @notice = "A challenge's cells and rule are fixed. Esc goes back to free play."
    :set_up(setup) => @set_up(setup)
    :bring_back => @bring_back()
    :open_or_close_map | :on_map(_) if @round is not none =>
      @notice = "A map would spoil the challenge. Esc goes back to free play."
    :open_or_close_map => @open_or_close_map()
    :on_map(wanted) => @use_map(wanted)
    :new_challenge => @new_challenge()
    :leave_challenge => @leave_challenge()
    :hint => @hint()
    :answer => @answer()
    :show_help => (@shows_help, @motion) = (true, :paused)
  }
}

fn closes_map(action: Action) -> Bool {
  action is :run_or_pause | :rewind_or_pause | :flip | :change_lens
}

fn App.open_or_close_map(edit self) {
  if @free_play.map_view.is_open { @free_play.close_map() } else { @free_play.open_map() }
  @motion = :paused
}

fn App.use_map(edit self, action: MapAction) {
  map = @map() else {
    @notice = "Press m to open the map first."
    return
  }

  none_ranked = "No cell has been worked out yet."
  match action {
    :change_look_ahead => @free_play.change_look_ahead()
    :best => @aim_or_say(ranking.best(map), none_ranked)
    :next => @aim_or_say(ranking.next(map, @cursor()), none_ranked)
    :slowest_to_heal =>
      @aim_or_say(ranking.slowest_to_heal(map), "No flip that heals has been found.")
  }
}

fn App.aim_or_say(edit self, found: Cell?, notice: Str) {
  if found is some(cell) { @free_play.aim(cell) } else { @notice = notice }
}

// Call this as often as possible, while the map is on the screen and isn't complete.
pub fn App.work_on_map(edit self) {
  claim identical(self, App { ..old self, free_play: @free_play })
  claim @free_play.is_same_but_for_last_map(old @free_play)
  claim if pauses_for_map(old self) { pauses_for_map(self) }
  claim if (old self).map() is none { @free_play.map_view.last == old @free_play.map_view.last }

  if @round is none { @free_play.work_on_map() }
}

// A challenge is only a few generations long, so it runs at half the speed.
pub fn App.speed(self) -> Int {
  if @round is none { @playback().speed() } else { @playback().speed() / 2 }
}

// Call this `speed` times a second.
pub fn App.tick(edit self) {
  claim if pauses_for_map(old self) { pauses_for_map(self) }
  claim @free_play.map_view == old @free_play.map_view and @free_play.kept == old @free_play.kept
  claim is_same_setup(@sandbox(), (old self).sandbox())
  claim if @round is not none { @sandbox() == (old self).sandbox() }
  claim @free_play.playback == old @free_play.playback
  claim @round?.attempt.challenge == (old @round)?.attempt.challenge
  claim @level == old @level
  claim if old @round is some(before) { @round is some(round) and round.hint == before.hint }
  claim @next_level() >= (old self).next_level()
  claim if old @round is some(before) and before.saw_answer {
    @round?.saw_answer == true and @next_level() == (old self).next_level()
  }

  // Time moves by one generation the way that was chosen, unless it's at the start or a deadline.
  spec was = (old self).experiment().generation()
  claim @experiment().generation() == match old @motion {
    :paused => was
    :rewinding => max(was - 1, 0)
    :running => if old @round is some(before) and before.attempt.is_at_deadline() {
      was
    } else {
      was + 1
    }
  }

  match @motion {
    :paused => {}
    :running => @travel(1)
    :rewinding => @travel(-1)
  }
}

// Moves forward or back by some generations, and stops at the first or at a deadline.
fn App.travel(edit self, steps: Int) {
  spec wanted = max((old self).experiment().generation() + steps, 0)
  claim @experiment().generation()
    == if @round is some(round) { min(wanted, round.puzzle().deadline) } else { wanted }

  target = max(@experiment().generation() + steps, 0)
  if edit @round is some(round) {
    round.go_to(target)
    if round.attempt.is_at_deadline() { @motion = :paused }
  } else {
    @free_play.go_to(target)
  }

  if target == 0 { @motion = :paused }
}

fn App.pause_after(edit self, steps: Int) {
  @travel(steps)
  @motion = :paused
}

// Goes back to the flip, or from there to the start.
fn App.go_back(edit self) {
  steps = if @experiment().age() is some(age) and age > 0 {
    age
  } else {
    @experiment().generation()
  }

  @pause_after(-steps)
}

fn App.aim(edit self, cell: Cell) {
  require @experiment().old_grid().has(cell)

  if edit @round is some(round) { round.aim(cell) } else { @free_play.aim(cell) }
  @motion = :paused
}

fn App.flip(edit self) {
  if edit @round is some(round) { round.try_flip(round.cursor) } else { @free_play.flip() }

  @watch()
}

fn App.watch(edit self) {
  @playback().lens = :both
  @motion = :running
}

fn App.set_up(edit self, setup: Setup) {
  if setup is :draw and not @free_play.can_draw() {
    @notice = "Cells are drawn at generation 0. Go back with g, or flip this one with f."
    return
  }

  @free_play.set_up(setup, @room, edit @rng)
  if setup is :wipe { @motion = :paused }
}

fn App.bring_back(edit self) {
  if @free_play.kept.is_empty() {
    @notice = "No game has been replaced, so there's none to bring back."
    return
  }

  @free_play.bring_back()
  @motion = :paused
}

fn App.new_challenge(edit self) {
  level = @next_level()
  found = Challenge.make(@sandbox().original.rule, level, edit @rng) else {
    @notice = "No challenge was found for this rule. Try again, or choose another rule."
    return
  }

  @level = level
  @round = Round.new(found, Playback { gear: @playback().gear })
  @motion = :paused
}

fn App.leave_challenge(edit self) {
  if @round is none { return }
  @level = @next_level()
  @round = none
  @aim(@sandbox().change?.cell else @sandbox().old_grid().center())
}

fn App.hint(edit self) {
  edit round = @round else return
  round.give_hint(edit @rng)
  round.undo_flip()
  @playback().lens = :both
  @aim(@cursor())
}

fn App.answer(edit self) {
  edit round = @round else return
  round.show_answer()
  @watch()
}
