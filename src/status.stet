// The line above the chart, which says how things stand or what to do next.
import extra/term_ui as ui
import extra/tui { Color, Run, Style }
import ./app { App }
import ./experiment { Experiment }
import ./palette { apart_color, healed_color, missed_color, solved_color, taken_over_color }
import ./round { Round }
import ./trial { Outcome }
import ./verdict { judge, region_count }

pub fn show(app: App) {
  if app.round is some(round) {
    progress(round)
  } else if app.map() is some(map) {
    ui.label(
      "Flip here: {forecast(map.outcome(app.cursor()), app.sandbox().generation(), map.look_ahead)}."
    )
  } else {
    outcome(app.sandbox())
  }
}

fn cells_differ(count: Size) -> Text { count.with_noun("cell differs", "cells differ") }

fn forecast(known: Outcome?, now: Size, look_ahead: Size) -> Text {
  found = known else return "not worked out yet"
  end = now + look_ahead
  match found {
    :healed(after) => "heals at generation {now + after}"
    :apart(cells) => "still apart at generation {end}, {cells_differ(cells)}"
    :taken_over(cells) => "taken over at generation {end}, {cells_differ(cells)}"
  }
}

fn announce(word: Str, color: Color, details: Str) {
  ui.styled_text(
    [Run { text: word, style: Style { color, bold: true } }, Run { text: ": {details}" }],
    wraps: false,
  )
}

fn outcome(experiment: Experiment) {
  // A change is called healed when the two grids are identical, and only then.
  spec is_healed = experiment.age() is not none and experiment.old_grid() == experiment.new_grid()
  claim before announce(word, _, _) { (word == "Healed") == is_healed }
  claim if is_healed { announce called }

  change = experiment.change else {
    if experiment.original.furthest == 0 {
      return ui.label("Press Space, and let it run for a while.")
    }

    return ui.label("Rewind with r, aim with the arrows, and flip one cell with f.")
  }

  verdict = judge(experiment)
    else return ui.label("The flip is still to come, at generation {change.generation}.")
  differ = cells_differ(change.counts[change.counts.size - 1])
  flipped = "Flipped at {change.generation}."
  match verdict {
    :healed(after) => announce(
      "Healed",
      healed_color,
      "the grids are identical since generation {change.generation + after}. {flipped}",
    )
    :apart(regions) => announce(
      "Still apart",
      apart_color,
      "{differ}, in {regions} of {region_count} regions. {flipped}",
    )
    :taken_over =>
      announce("Taken over", taken_over_color, "{differ}, across most of the grid. {flipped}")
  }
}

fn progress(round: Round) {
  // The player is told that she solved it just when she has, unless she was shown the answer.
  spec is_earned = round.attempt.is_solved() and not round.saw_answer
  claim before announce(word, _, _) { (word == "Solved") == is_earned }
  claim if is_earned { announce called }

  attempt = round.attempt
  puzzle = round.puzzle()
  asked = "{puzzle.goal.name} at generation {puzzle.deadline}"
  if attempt.is_solved() {
    word = if round.saw_answer { "Answer" } else { "Solved" }
    announce(word, solved_color, "the patch is {asked}. Press c for another.")
  } else if not attempt.is_at_deadline() {
    ui.label("Aim with the arrows and flip with f, to leave the patch {asked}.")
  } else {
    word = if attempt.experiment.change is none { "With no flip" } else { "Missed" }
    announce(word, missed_color, "the patch isn't {asked}. Aim again with the arrows.")
  }
}
