// Everything that belongs to free play: its game, the games that were replaced, and its map.
import random { Rng }
import ./experiment { Experiment, is_same_setup }
import ./grid { Cell, Grid, Percent, Side }
import ./map_view { MapView }
import ./playback { Playback }
import ./preset { Preset }
import ./rule { Neighbors, Part, Rule }

// These choose the start and the rule. A new choice begins a new game.
pub type Setup =
  | scatter
  | sparser
  | denser
  | wipe
  | draw
  | switch_part
  | toggle(Neighbors)
  | next_preset

// The width and height of a new grid.
pub type Room = (Side, Side)

const density_step = 5
const first_preset = Preset.life
const max_kept = 20

// What setting up replaces, and bringing back restores.
pub type Game {
  pub readonly experiment: Experiment,
  pub readonly density: Percent,
  pub readonly cursor: Cell,
}
  claim @experiment.original.start.value.has(@cursor)

pub type FreePlay {
  pub readonly game: Game,
  // The games that were replaced, newest first. They're Frozen, since each event copies the App.
  pub readonly kept: List<Frozen<Game>> = [],
  pub readonly map_view: MapView = MapView.new(),
  // The part of the rule that the digits change.
  pub readonly part: Part = :birth,
  pub playback: Playback = Playback {},
  pub is_close_up: Bool = false,
}
  claim @map_view.is_current(@game.experiment.original)

pub fn FreePlay.new(room: Room, edit rng: Rng) -> FreePlay {
  grid = Grid.scattered(room.0, room.1, first_preset.density, edit rng)
  cursor = grid.center()
  experiment = Experiment.new(grid, first_preset.rule)
  FreePlay { game: Game { experiment, density: first_preset.density, cursor } }
}

pub fn FreePlay.go_to(edit self, generation: Size) {
  @game.experiment.go_to(generation)
  @map_view.follow(@game.experiment.original)
}

pub fn FreePlay.aim(edit self, cell: Cell) {
  proved require @game.experiment.old_grid().has(cell)

  @game.cursor = cell
}

pub fn FreePlay.flip(edit self) { @game.experiment.flip(@game.cursor) }
pub fn FreePlay.undo_flip(edit self) { @game.experiment.undo_flip() }

pub fn FreePlay.open_map(edit self) { @map_view.open(@game.experiment.original) }
pub fn FreePlay.close_map(edit self) { @map_view.close() }

pub fn FreePlay.change_look_ahead(edit self) {
  @map_view.change_look_ahead(@game.experiment.original)
}

pub fn FreePlay.work_on_map(edit self) { @map_view.work(@game.cursor) }

pub fn FreePlay.can_draw(self) -> Bool { @game.experiment.generation() == 0 }

pub fn FreePlay.set_up(edit self, setup: Setup, room: Room, edit rng: Rng) {
  proved require setup is not :draw or @can_draw()
  claim if setup is not :switch_part { @has_kept_game_of(old self) }
  claim @map_view.remembers(old @map_view)

  history = @game.experiment.original
  (current, density) = (history.rule, @game.density)
  match setup {
    :scatter => @scatter(room, current, density, edit rng)
    :sparser => @scatter(room, current, max(density - density_step, 0), edit rng)
    :denser => @scatter(room, current, min(density + density_step, 100), edit rng)
    :wipe => @begin(Grid.empty(room.0, room.1), current, density)
    :draw => @begin(history.now.value.flipped(@game.cursor), current, density)
    :switch_part => @part = if @part is :birth { :survival } else { :birth }
    :toggle(count) => @begin(history.start.value, current.toggled(@part, count), density)
    :next_preset => {
      next = Preset.after(current)
      @scatter(room, next.rule, next.density, edit rng)
    }
  }
}

fn FreePlay.scatter(edit self, room: Room, rule: Rule, density: Percent, edit rng: Rng) {
  @begin(Grid.scattered(room.0, room.1, density, edit rng), rule, density)
}

fn FreePlay.begin(edit self, take start: Grid, rule: Rule, density: Percent) {
  cursor = if start.has(@game.cursor) { @game.cursor } else { start.center() }
  replaced = @switch_to(Game { experiment: Experiment.new(start, rule), density, cursor })
  @kept.insert(0, replaced)
  @kept.truncate(max_kept)
}

pub fn FreePlay.bring_back(edit self) {
  proved require not @kept.is_empty()

  newest = @kept.remove(0)
  left = @switch_to(newest.value)
  @kept.push(left)
}

// Returns the game that was being played.
fn FreePlay.switch_to(edit self, take game: Game) -> Frozen<Game> {
  left = replace(edit @game, game)
  @map_view.follow(@game.experiment.original)
  Frozen.of(left)
}

// The rest of this file is what App claims of free play, as it compares before and after.

spec fn FreePlay.is_same_but_for_game(self, before: FreePlay) -> Bool {
  @map_view == before.map_view and identical(self, FreePlay { ..before, game: @game })
}

pub spec fn FreePlay.is_same_but_for_cursor(self, before: FreePlay) -> Bool {
  @is_same_but_for_game(before)
    and @game.experiment == before.game.experiment
    and @game.density == before.game.density
}

pub spec fn FreePlay.is_same_but_for_time(self, before: FreePlay) -> Bool {
  @is_same_but_for_game(before)
    and is_same_setup(@game.experiment, before.game.experiment)
    and (@game.density, @game.cursor) == (before.game.density, before.game.cursor)
}

pub spec fn FreePlay.is_same_but_for_last_map(self, before: FreePlay) -> Bool {
  @game == before.game
    and identical(self, FreePlay { ..before, map_view: @map_view })
    and @map_view.is_open == before.map_view.is_open
    and @map_view.look_ahead == before.map_view.look_ahead
}

// The game that was replaced is kept as the newest, and only the oldest of 20 makes room for it.
pub spec fn FreePlay.has_kept_game_of(self, before: FreePlay) -> Bool {
  @kept.size == min(before.kept.size + 1, 20)
    and @kept[0].value == before.game
    and every at in 1..@kept.size { @kept[at] == before.kept[at - 1] }
}

// Exactly the newest game is back, and the settings stay. None is lost, since the one that was left
// is now the oldest.
pub spec fn FreePlay.has_brought_back_from(self, before: FreePlay) -> Bool {
  before.kept.size > 0
    and @kept.size == before.kept.size
    and @game == before.kept[0].value
    and @kept[@kept.size - 1].value == before.game
    and (every at in 1..@kept.size { @kept[at - 1] == before.kept[at] })
    and (@playback, @is_close_up, @part) == (before.playback, before.is_close_up, before.part)
    and @map_view.is_open == before.map_view.is_open
}
