// The proofs that the close-up can be read without color.
part of tiles

// Whether the player is aiming with both histories showing, and the cell is neither under the
// cursor nor the one that she flipped.
spec fn is_in_plain_view(app: App, cell: Cell) -> Bool {
  app.lens() is :both
    and app.round is some(round)
    and round.attempt.experiment.original.generation == 0
    and round.puzzle().start.value.has(cell)
    and cell != app.cursor()
    and round.attempt.experiment.change?.cell != cell
}

// A cell's characters alone tell whether it's in the square of where to look, whether it's alive,
// and whether it's in the patch: cells that differ in any of those are never drawn alike.
pub proof fn tiles_hide_nothing(app: App, round: Round, a: Cell, b: Cell) {
  require app.round == round, is_in_plain_view(app, a), is_in_plain_view(app, b)
  claim if close_up_tile(app, a).0 == close_up_tile(app, b).0 {
    puzzle = round.puzzle()
    round.is_marked(a) == round.is_marked(b)
      and puzzle.start.value.is_alive(a) == puzzle.start.value.is_alive(b)
      and puzzle.is_in_patch(a) == puzzle.is_in_patch(b)
  }

  // A cell in the square has one of the marks, and so has any cell that's drawn like it.
  prove every mark: Mark {
    if close_up_tile(app, a).0 == mark.glyph and close_up_tile(app, b).0 == mark.glyph {
      round.is_marked(a) and round.is_marked(b)
    }
  } by {
    marks_show_the_square(app, round, a, mark)
    marks_show_the_square(app, round, b, mark)
  }

  tiles_show_every_difference(app, round, a, b)
}

// At any generation, a cell's characters alone tell which histories it's alive in, and whether it's
// in the patch. Only the cursor may cover them.
pub proof fn tiles_show_every_difference(app: App, round: Round, a: Cell, b: Cell) {
  require app.round == round, app.lens() is :both
  require round.puzzle().start.value.has(a), not shows_cursor(app, a)
  require round.puzzle().start.value.has(b), not shows_cursor(app, b)
  claim if close_up_tile(app, a).0 == close_up_tile(app, b).0 {
    (experiment, puzzle) = (app.experiment(), round.puzzle())
    experiment.old_grid().is_alive(a) == experiment.old_grid().is_alive(b)
      and experiment.new_grid().is_alive(a) == experiment.new_grid().is_alive(b)
      and puzzle.is_in_patch(a) == puzzle.is_in_patch(b)
  }
}

// Every cell of the square has the mark for its kind, and no other cell has a mark.
pub proof fn marks_show_the_square(app: App, round: Round, cell: Cell, mark: Mark) {
  require app.round == round, is_in_plain_view(app, cell)
  claim (close_up_tile(app, cell).0 == mark.glyph) == {
    puzzle = round.puzzle()
    round.is_marked(cell)
      and puzzle.start.value.is_alive(cell) == (mark is :alive | :alive_in_patch)
      and puzzle.is_in_patch(cell) == (mark is :alive_in_patch | :empty_in_patch)
  }
}

// On the map, a cell's characters alone tell its kind and whether it's alive in the old history.
// Only the cursor may cover them.
pub proof fn map_tiles_hide_nothing(app: App, map: FlipMap, a: Cell, b: Cell) {
  require app.map() == map, a != app.cursor(), b != app.cursor()
  require map.start.value.has(a), map.start.value.has(b)
  require app.sandbox().old_grid().has(a), app.sandbox().old_grid().has(b)
  claim if close_up_tile(app, a).0 == close_up_tile(app, b).0 {
    kind_of(map.outcome(a)) == kind_of(map.outcome(b))
      and app.sandbox().old_grid().is_alive(a) == app.sandbox().old_grid().is_alive(b)
  }
}
