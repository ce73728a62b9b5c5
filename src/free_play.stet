// Everything that belongs to free play: its game, the games that were replaced, and its map.
import random { Rng }
import ./experiment { Experiment }
import ./grid { Cell, Grid, Percent, Side }
import ./map_view { MapView }
import ./playback { Playback }
import ./preset { Preset }
import ./rule { Neighbors, Part, Rule }

// These choose the start and the rule. A new choice begins a new game.
pub type Setup =
  | scatter
  | sparser
  | denser
  | wipe
  | draw
  | switch_part
  | toggle(Neighbors)
  | next_preset

// The width and height of a new grid.
pub type Room = (Side, Side)

const density_step = 5
const first_preset = Preset.life
const max_kept = 20

// What setting up replaces, and bringing back restores.
pub type Game {
  pub readonly experiment: Experiment,
  pub readonly density: Percent,
  pub readonly cursor: Cell,
}
  claim @experiment.original.start.value.has(@cursor)

pub type FreePlay {
  pub readonly game: Game,
  // The games that were replaced, newest first. They're Frozen, since each event copies the App.
  pub readonly kept: List<Frozen<Game>> = [],
  pub readonly map_view: MapView = MapView.new(),
  // The part of the rule that the digits change.
  pub readonly part: Part = :birth,
  pub playback: Playback = Playback {},
  pub is_close_up: Bool = false,
}
  claim @map_view.is_current(@game.experiment.original)

// Whether nothing differs but the last map.
pub spec fn FreePlay.is_same_but_for_last_map(self, other: FreePlay) -> Bool {
  @game == other.game
    and identical(self, FreePlay { ..other, map_view: @map_view })
    and @map_view.is_open == other.map_view.is_open
    and @map_view.look_ahead == other.map_view.look_ahead
}

pub fn FreePlay.new(room: Room, edit rng: Rng) -> FreePlay {
  grid = Grid.scattered(room.0, room.1, first_preset.density, edit rng)
  cursor = grid.center()
  experiment = Experiment.new(grid, first_preset.rule)
  FreePlay { game: Game { experiment, density: first_preset.density, cursor } }
}

pub fn FreePlay.go_to(edit self, generation: Size) {
  @game.experiment.go_to(generation)
  @map_view.follow(@game.experiment.original)
}

pub fn FreePlay.aim(edit self, cell: Cell) {
  require @game.experiment.old_grid().has(cell)

  @game.cursor = cell
}

pub fn FreePlay.flip(edit self) { @game.experiment.flip(@game.cursor) }
pub fn FreePlay.undo_flip(edit self) { @game.experiment.undo_flip() }

pub fn FreePlay.open_map(edit self) { @map_view.open(@game.experiment.original) }
pub fn FreePlay.close_map(edit self) { @map_view.close() }

pub fn FreePlay.change_look_ahead(edit self) {
  @map_view.change_look_ahead(@game.experiment.original)
}

pub fn FreePlay.work_on_map(edit self) { @map_view.work(@game.cursor) }

pub fn FreePlay.can_draw(self) -> Bool { @game.experiment.generation() == 0 }

pub fn FreePlay.set_up(edit self, setup: Setup, room: Room, edit rng: Rng) {
  require setup is not :draw or @can_draw()

  history = @game.experiment.original
  (current, density) = (history.rule, @game.density)
  match setup {
    :scatter => @scatter(room, current, density, edit rng)
    :sparser => @scatter(room, current, max(density - density_step, 0), edit rng)
    :denser => @scatter(room, current, min(density + density_step, 100), edit rng)
    :wipe => @begin(Grid.empty(room.0, room.1), current, density)
    :draw => @begin(history.now.value.flipped(@game.cursor), current, density)
    :switch_part => @part = if @part is :birth { :survival } else { :birth }
    :toggle(count) => @begin(history.start.value, current.toggled(@part, count), density)
    :next_preset => {
      next = Preset.after(current)
      @scatter(room, next.rule, next.density, edit rng)
    }
  }
}

fn FreePlay.scatter(edit self, room: Room, rule: Rule, density: Percent, edit rng: Rng) {
  @begin(Grid.scattered(room.0, room.1, density, edit rng), rule, density)
}

fn FreePlay.begin(edit self, take start: Grid, rule: Rule, density: Percent) {
  cursor = if start.has(@game.cursor) { @game.cursor } else { start.center() }
  replaced = @switch_to(Game { experiment: Experiment.new(start, rule), density, cursor })
  @kept.insert(0, replaced)
  @kept.truncate(max_kept)
}

pub fn FreePlay.bring_back(edit self) {
  require not @kept.is_empty()

  newest = @kept.remove(0)
  left = @switch_to(newest.value)
  @kept.push(left)
}

// Returns the game that was being played.
fn FreePlay.switch_to(edit self, take game: Game) -> Frozen<Game> {
  left = replace(edit @game, game)
  @map_view.follow(@game.experiment.original)
  Frozen.of(left)
}
