// The state of the game, and what the player can do to it. It knows nothing about the screen.
import random { Rng }
import ./challenge { Challenge, Level }
import ./experiment { Experiment, is_same_setup }
import ./flip_map { FlipMap }
import ./free_play { FreePlay, Room, Setup }
import ./grid { Cell }
import ./playback { Lens, Playback }
import ./ranking
import ./round { Round, is_next_hint }

pub type Action =
  | run_or_pause
  | rewind_or_pause
  | step
  | step_back
  | jump
  | jump_back
  | go_back
  | slower
  | faster
  | move(right: i8, down: i8)
  | flip
  | undo_flip
  | change_lens
  | zoom
  | set_up(Setup)
  | bring_back
  | open_or_close_map
  | on_map(MapAction)
  | new_challenge
  | leave_challenge
  | hint
  | answer
  | show_help

// These need the map to be open.
pub type MapAction = change_look_ahead | best | next | slowest_to_heal

pub type Motion = paused | running | rewinding

const jump_size = 10

// Other modules change the game only through `apply`, `tick` and `work_on_map`, so their claims
// always hold.
pub type App {
  rng: Rng,
  // The width and height of the next scatter, which are what fits the window.
  pub room: Room,
  pub readonly free_play: FreePlay,
  // The challenge that's being played. It has its own cursor and playback.
  pub readonly round: Round? = none,
  // The level of the challenge that's being played, or else of the next.
  pub readonly level: Level,
  pub readonly motion: Motion = :paused,
  pub shows_help: Bool = false,
  // Why the last action did nothing.
  pub readonly notice: Text? = none,
}
  // Time stands still while the map is on the screen.
  claim if @round is none and @free_play.map_view.is_open { @motion is :paused }
  // A challenge leaves free play alone, and so do the ways in and out of it.
  claim every pub method {
    if old @round is not none or @round is not none {
      @free_play.is_same_but_for_cursor(old @free_play)
    }
  }

pub fn App.new(seed: Int, room: Room, level: Level = 1) -> App {
  var rng = random.new(seed)
  free_play = FreePlay.new(room, edit rng)
  App { rng, room, free_play, level }
}

// The experiment that's on the screen.
pub fn App.experiment(self) -> read Experiment {
  if @round is some(round) { round.attempt.experiment } else { @free_play.game.experiment }
}

// Free play's experiment, even during a challenge.
pub fn App.sandbox(self) -> read Experiment { @free_play.game.experiment }

pub fn App.cursor(self) -> Cell {
  if @round is some(round) { round.cursor } else { @free_play.game.cursor }
}

fn App.playback(self) -> edit Playback {
  if edit @round is some(round) { round.playback } else { @free_play.playback }
}

pub fn App.lens(self) -> Lens { @playback().lens }

// The challenge, if the player is looking at its start.
pub fn App.aiming_round(self) -> read Round? {
  if @round is some(round) and round.attempt.experiment.generation() == 0 { round } else { none }
}

// The map, if it's on the screen.
pub fn App.map(self) -> read FlipMap? {
  if @round is none { @free_play.map_view.shown() } else { none }
}

// The map is about the old history, whichever was chosen before it was opened.
fn App.lens_in_use(self) -> Lens {
  if @map() is none { @lens() } else { :old_only }
}

// With both histories showing, this counts the new one.
pub fn App.population(self) -> Size {
  experiment = @experiment()
  grid = if @lens_in_use() is :old_only { experiment.old_grid() } else { experiment.new_grid() }
  grid.population()
}

// With both histories showing, this is about the old one, which is the one that a flip changes.
pub fn App.is_cursor_on_life(self) -> Bool {
  experiment = @experiment()
  grid = if @lens_in_use() is :new_only { experiment.new_grid() } else { experiment.old_grid() }
  grid.is_alive(@cursor())
}

// The level of the next challenge to be started.
fn App.next_level(self) -> Level {
  claim result == @level_reached()

  if @round is some(round) and round.is_won { @level + 1 } else { @level }
}

// Winning a challenge is worth one level.
spec fn App.level_reached(self) -> Int { @level + Int(@round?.is_won == true) }

spec fn App.has_challenge_of(self, before: App) -> Bool {
  @round?.attempt.challenge == before.round?.attempt.challenge and @level == before.level
}

spec fn App.saw_answer(self) -> Bool { @round is some(round) and round.saw_answer }

// Whether this action replaces free play's game with a new one.
spec fn App.is_replaced_by(self, action: Action) -> Bool {
  @round is none and match action {
    :set_up(:switch_part) => false
    :set_up(:draw) => @sandbox().generation() == 0
    :set_up(_) => true
    else => false
  }
}

pub fn App.apply(edit self, action: Action) {
  spec before = old self

  // Flips: aiming and flipping happen now in free play, and at generation 0 in a challenge.
  spec aimed_at = if before.round is none { before.sandbox().generation() } else { 0 }
  claim if action is :move(_, _) {
    @motion is :paused and @experiment().generation() == aimed_at
  }

  claim if action is :flip {
    @experiment().change is some(change)
      and change.cell == before.cursor()
      and change.generation == aimed_at
  }

  claim if action is :undo_flip { @experiment().change is none }

  // Free play: only replacing a game or bringing one back changes its start or the kept games.
  spec original = before.sandbox().original
  claim if not before.is_replaced_by(action) and action is not :bring_back {
    @sandbox().original.start == original.start
      and @sandbox().original.rule == original.rule
      and @free_play.kept == before.free_play.kept
  }

  // Only a digit, a preset or bringing back changes its rule.
  claim if not (action is :set_up(:toggle(_) | :next_preset) | :bring_back) {
    @sandbox().original.rule == original.rule
  }

  // Only setting up, bringing back, a flip or an undo changes its flip.
  claim if not (action is :set_up(_) | :bring_back | :flip | :undo_flip) {
    is_same_setup(@sandbox(), before.sandbox())
  }

  // Setting up keeps the game that it replaces. A digit runs the same start again, with no flip.
  claim if before.is_replaced_by(action) { @free_play.has_kept_game_of(before.free_play) }
  claim if action is :set_up(:toggle(count)) and @round is none {
    @sandbox().original.start.value == original.start.value
      and @sandbox().original.rule == original.rule.toggled(before.free_play.part, count)
      and @sandbox().generation() == 0
      and @sandbox().change is none
  }

  // Bringing back restores a game, paused, or else only gives a notice.
  claim if action is :bring_back {
    @round == before.round
      and if @round is none and before.free_play.kept.size > 0 {
        @free_play.has_brought_back_from(before.free_play) and @motion is :paused
      } else {
        @free_play == before.free_play and @motion == before.motion and @notice is not none
      }
  }

  // The map: looking at it changes neither history, nor the flip, nor the generation.
  claim if action is :open_or_close_map | :on_map(_) {
    @sandbox() == before.sandbox() and @round == before.round and @lens() == before.lens()
  }

  claim @free_play.map_view.remembers(before.free_play.map_view)

  // Challenges: one is kept until it's left, or replaced by one under the rule of free play.
  claim if not (action is :new_challenge | :leave_challenge) { @has_challenge_of(before) }
  claim if action is :leave_challenge { @round is none }
  claim if action is :new_challenge and @round != before.round {
    @round is some(round)
      and @level == before.level_reached()
      and round.puzzle().rule == @sandbox().original.rule
      and round.puzzle().deadline == min(@level + 1, 12)
      and round.hint is :not_asked
  }

  // Hints: only asking changes them. It costs no try, shows the marks, and leaves the cursor alone.
  claim if not (action is :hint | :new_challenge | :leave_challenge) {
    @round?.hint == before.round?.hint
  }

  claim if action is :hint and before.round is some(asked) {
    @round is some(round)
      and is_next_hint(asked.hint, round.hint)
      and (round.tries, round.saw_answer, round.cursor)
        == (asked.tries, asked.saw_answer, asked.cursor)
      and @experiment().generation() == 0
      and @experiment().change is none
      and @lens() is :both
      and @motion is :paused
  }

  // The answer: it's flipped at the cursor, works, and is in the square. It can't be unseen.
  claim if action is :answer and @round is some(round) {
    round.shows_a_marked_solution() and @experiment().change?.cell == @cursor() and round.saw_answer
  }

  claim if before.saw_answer() and action is not :new_challenge { @round is none or @saw_answer() }

  // Levels: one is never lost, and isn't earned by leaving, skipping, a hint or a seen answer.
  claim @level_reached() >= before.level_reached()
  claim if action is :new_challenge | :leave_challenge | :hint or before.saw_answer() {
    @level_reached() == before.level_reached()
  }

  @notice = none
  if @round is none and closes_map(action) { @free_play.close_map() }

  match action {
    :run_or_pause => @motion = if @motion is :paused { :running } else { :paused }
    :rewind_or_pause => @motion = if @motion is :rewinding { :paused } else { :rewinding }
    :step => @pause_after(1)
    :step_back => @pause_after(-1)
    :jump => @pause_after(jump_size)
    :jump_back => @pause_after(-jump_size)
    :go_back => @go_back()
    :slower => @playback().slow_down()
    :faster => @playback().speed_up()
    :move(right, down) => @aim(@experiment().old_grid().moved(@cursor(), right, down))
    :flip => @flip()
    :undo_flip => if edit @round is some(round) {
      round.undo_flip()
    } else {
      @free_play.undo_flip()
    }
    :change_lens => @playback().change_lens()
    :zoom if @round is not none => @notice = "A challenge is always shown close up."
    :zoom => @free_play.is_close_up = not @free_play.is_close_up
    :set_up(_) | :bring_back if @round is not none =>
      @notice = "A challenge's cells and rule are fixed. Esc goes back to free play."
    :set_up(setup) => @set_up(setup)
    :bring_back => @bring_back()
    :open_or_close_map | :on_map(_) if @round is not none =>
      @notice = "A map would spoil the challenge. Esc goes back to free play."
    :open_or_close_map => @open_or_close_map()
    :on_map(wanted) => @use_map(wanted)
    :new_challenge => @new_challenge()
    :leave_challenge => @leave_challenge()
    :hint => @hint()
    :answer => @answer()
    :show_help => (@shows_help, @motion) = (true, :paused)
  }
}

fn closes_map(action: Action) -> Bool {
  action is :run_or_pause | :rewind_or_pause | :flip | :change_lens
}

fn App.open_or_close_map(edit self) {
  if @free_play.map_view.is_open { @free_play.close_map() } else { @free_play.open_map() }
  @motion = :paused
}

fn App.use_map(edit self, action: MapAction) {
  map = @map() else {
    @notice = "Press m to open the map first."
    return
  }

  none_ranked = "No cell has been worked out yet."
  match action {
    :change_look_ahead => @free_play.change_look_ahead()
    :best => @aim_or_say(ranking.best(map), none_ranked)
    :next => @aim_or_say(ranking.next(map, @cursor()), none_ranked)
    :slowest_to_heal =>
      @aim_or_say(ranking.slowest_to_heal(map), "No flip that heals has been found.")
  }
}

fn App.aim_or_say(edit self, found: Cell?, notice: Str) {
  proved require if found is some(cell) { @sandbox().old_grid().has(cell) }

  if found is some(cell) { @free_play.aim(cell) } else { @notice = notice }
}

// Call this as often as possible, while the map is on the screen and isn't complete.
pub fn App.work_on_map(edit self) {
  claim identical(self, App { ..old self, free_play: @free_play })
  claim @free_play.is_same_but_for_last_map(old @free_play)
  claim if (old self).map() is none { @free_play.map_view.last == old @free_play.map_view.last }

  if @round is none { @free_play.work_on_map() }
}

// A challenge is only a few generations long, so it runs at half the speed.
pub fn App.speed(self) -> Int {
  if @round is none { @playback().speed() } else { @playback().speed() / 2 }
}

// Call this `speed` times a second.
pub fn App.tick(edit self) {
  spec before = old self

  // It sets nothing up, in free play or in a challenge.
  claim @free_play.is_same_but_for_time(before.free_play)
  claim @has_challenge_of(before) and @round?.hint == before.round?.hint

  // A level is never lost, and isn't earned by a seen answer.
  claim @level_reached() >= before.level_reached()
  claim if before.saw_answer() { @saw_answer() and @level_reached() == before.level_reached() }

  // Time moves by one generation the way that was chosen, unless it's at the start or a deadline.
  spec was = before.experiment().generation()
  claim @experiment().generation() == match before.motion {
    :paused => was
    :rewinding => max(was - 1, 0)
    :running => if before.round is some(round) and round.attempt.is_at_deadline() {
      was
    } else {
      was + 1
    }
  }

  match @motion {
    :paused => {}
    :running => @travel(1)
    :rewinding => @travel(-1)
  }
}

// Moves forward or back by some generations, and stops at the first or at a deadline.
fn App.travel(edit self, steps: Int) {
  spec wanted = max((old self).experiment().generation() + steps, 0)
  claim @experiment().generation()
    == if @round is some(round) { min(wanted, round.puzzle().deadline) } else { wanted }

  target = max(@experiment().generation() + steps, 0)
  if edit @round is some(round) {
    round.go_to(target)
    if round.attempt.is_at_deadline() { @motion = :paused }
  } else {
    @free_play.go_to(target)
  }

  if target == 0 { @motion = :paused }
}

fn App.pause_after(edit self, steps: Int) {
  @travel(steps)
  @motion = :paused
}

// Goes back to the flip, or from there to the start.
fn App.go_back(edit self) {
  steps = if @experiment().age() is some(age) and age > 0 {
    age
  } else {
    @experiment().generation()
  }

  @pause_after(-steps)
}

fn App.aim(edit self, cell: Cell) {
  proved require @experiment().old_grid().has(cell)

  if edit @round is some(round) { round.aim(cell) } else { @free_play.aim(cell) }
  @motion = :paused
}

fn App.flip(edit self) {
  proved require @map() is none

  if edit @round is some(round) { round.try_flip(round.cursor) } else { @free_play.flip() }

  @watch()
}

fn App.watch(edit self) {
  proved require @map() is none

  @playback().lens = :both
  @motion = :running
}

fn App.set_up(edit self, setup: Setup) {
  if setup is :draw and not @free_play.can_draw() {
    @notice = "Cells are drawn at generation 0. Go back with g, or flip this one with f."
    return
  }

  @free_play.set_up(setup, @room, edit @rng)
  if setup is :wipe { @motion = :paused }
}

fn App.bring_back(edit self) {
  if @free_play.kept.is_empty() {
    @notice = "No game has been replaced, so there's none to bring back."
    return
  }

  @free_play.bring_back()
  @motion = :paused
}

fn App.new_challenge(edit self) {
  level = @next_level()
  found = Challenge.make(@sandbox().original.rule, level, edit @rng) else {
    @notice = "No challenge was found for this rule. Try again, or choose another rule."
    return
  }

  @level = level
  @round = Round.new(found, Playback { gear: @playback().gear })
  @motion = :paused
}

fn App.leave_challenge(edit self) {
  if @round is none { return }
  @level = @next_level()
  (@round, @motion) = (none, :paused)
  @free_play.aim(@sandbox().change?.cell else @sandbox().old_grid().center())
}

fn App.hint(edit self) {
  edit round = @round else return
  round.give_hint(edit @rng)
  round.undo_flip()
  @playback().lens = :both
  @aim(@cursor())
}

fn App.answer(edit self) {
  edit round = @round else return
  round.show_answer()
  @watch()
}
