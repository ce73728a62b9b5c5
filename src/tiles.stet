// Chooses how each cell is drawn, from the colors and characters in palette.stet. Some functions
// are inline because they run for every cell of every frame.
part tile_proofs

import extra/tui { Color, Style }
import ./app { App }
import ./experiment { Experiment }
import ./flip_map { FlipMap }
import ./grid { Cell }
import ./palette { Kind, Look, Mark }
import ./round { Round }
import ./trial { Outcome }

pub fn overview_color(app: App, cell: Cell) -> Color {
  claim if cell != app.cursor() and app.map() is none { result == look(app, cell).color }
  claim if cell != app.cursor() and app.map() is some(map) {
    result == kind_of(map.outcome(cell)).color
  }

  if shows_cursor(app, cell) {
    if app.is_cursor_on_life() {
      palette.cursor_on_life_color
    } else {
      palette.cursor_on_empty_color
    }
  } else if app.map() is some(map) {
    kind_of(map.outcome(cell)).color
  } else {
    look(app, cell).color
  }
}

pub inline fn close_up_tile(app: App, cell: Cell) -> (Text, Style) {
  if shows_cursor(app, cell) {
    (palette.cursor_glyph, cursor_style(app, cell))
  } else if app.map() is some(map) {
    kind_of(map.outcome(cell)).tile(app.experiment().old_grid().is_alive(cell))
  } else {
    history_tile(app, cell)
  }
}

fn cursor_style(app: App, cell: Cell) -> Style {
  if app.map() is not none { return palette.map_cursor_style }
  palette.cursor_style(look(app, cell), history_tile(app, cell).1.background)
}

// The cursor is hidden while time moves and after a challenge's start, since it would cover the
// cell that was flipped.
fn shows_cursor(app: App, cell: Cell) -> Bool {
  cell == app.cursor()
    and app.motion is :paused
    and (app.round is none or app.aiming_round() is not none)
}

pub table kind_of(outcome: Outcome?) -> Kind {
  some(:healed(1))     => :heals_in_one
  some(:healed(_))     => :heals_later
  some(:apart(_))      => :still_apart
  some(:taken_over(_)) => :taken_over
  none                 => :unknown
}

inline fn history_tile(app: App, cell: Cell) -> (Str, Style) {
  seen = look(app, cell)
  is_in_patch = app.round is some(round) and round.puzzle().is_in_patch(cell)
  if shows_mark(app, cell) and mark_for(seen, is_in_patch) is some(mark) {
    (mark.glyph, mark.style())
  } else if is_in_patch {
    palette.patch_tile(seen)
  } else {
    (seen.glyph, seen.style())
  }
}

inline fn look(app: App, cell: Cell) -> Look {
  // A cell's look tells just which of the histories that are showing it's alive in.
  claim if app.lens() is :both {
    (result is :alive | :only_old) == app.experiment().old_grid().is_alive(cell)
      and (result is :alive | :only_new) == app.experiment().new_grid().is_alive(cell)
  } else {
    shown = if app.lens() is :old_only {
      app.experiment().old_grid()
    } else {
      app.experiment().new_grid()
    }

    result == if shown.is_alive(cell) { Look.alive } else { Look.dead }
  }

  experiment = app.experiment()
  (in_old, in_new) = (experiment.old_grid().is_alive(cell), experiment.new_grid().is_alive(cell))
  match app.lens() {
    :old_only => if in_old { :alive } else { :dead }
    :new_only => if in_new { :alive } else { :dead }
    :both => match (in_old, in_new) {
      (true, true) => :alive
      (false, true) => :only_new
      (true, false) => :only_old
      (false, false) => if is_shaded(experiment, cell) { :in_reach } else { :dead }
    }
  }
}

// The shade shows where a difference could have traveled by now.
fn is_shaded(experiment: Experiment, cell: Cell) -> Bool {
  (some(flip), some(age)) = (experiment.change?.cell, experiment.age()) else return false
  experiment.old_grid().distance(flip, cell) <= age
}

fn shows_mark(app: App, cell: Cell) -> Bool {
  app.lens() is :both and app.aiming_round() is some(round) and round.is_marked(cell)
}

// The cell that was flipped shows the flip instead of a mark.
table mark_for(seen: Look, is_in_patch: Bool) -> Mark? {
  :alive                 | false => :alive
  :alive                 | true  => :alive_in_patch
  :dead or :in_reach     | false => :empty
  :dead or :in_reach     | true  => :empty_in_patch
  :only_new or :only_old | _     => none
}
