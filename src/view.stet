// What the screen shows.
import extra/term_ui as ui
import extra/tui { Color, Run, Style }
import ./app { App, Motion }
import ./board { Look }
import ./chart
import ./experiment { Experiment }
import ./grid { Side }
import ./keys
import ./sidebar
import ./verdict { judge, region_count }

const chart_rows = 4

// The title, the timeline, the verdict and the keys each take a row too.
const other_rows = chart_rows + 4
const gap = 2
const min_side = 16

table describe(motion: Motion) -> Str {
  :paused    => "paused"
  :running   => "running"
  :rewinding => "rewinding"
}

// Returns the size of grid that fills the board in a window of this size.
pub fn room_in(columns: Int, rows: Int) -> (Side, Side) {
  (max(columns - gap - sidebar.width, min_side), max(2 * (rows - other_rows), min_side))
}

// This runs several times for each key or timer, so the game only changes inside a handler.
pub fn show(edit app: App) {
  ui.intercept_keys(event => {
    app.apply(keys.action_for(event) else return false)
    true
  })

  if ui.is_pressed(:char('q')) { ui.quit() }
  if app.motion is not :paused and ui.every("tick", 1s / app.speed()) { app.tick() }

  ui.with_size((columns, rows) => {
    app.room = room_in(columns, rows)
    title(app)
    ui.row(height: :fill, gap: gap, () => {
      ui.canvas((edit frame) => board.draw(edit frame, app))
      sidebar.show(app)
    })

    ui.canvas(height: :fixed(1), (edit frame) => chart.draw_timeline(edit frame, app.experiment))
    outcome(app.experiment)
    footer(app)
  })
}

fn title(app: App) {
  ui.styled_text(
    [
      Run { text: "One Cell Changed", style: Style { bold: true } },
      Run { text: "   generation {app.experiment.generation()}" },
      Run { text: "   {app.experiment.new_grid().population()} alive" },
      Run { text: "   {describe(app.motion)}, {app.speed()} a second", style: Style { dim: true } },
    ],
    wraps: false,
  )
}

// The verdict, and the chart below it.
fn outcome(experiment: Experiment) {
  (some(change), some(verdict)) = (experiment.change, judge(experiment)) else {
    ui.label(advice(experiment))
    ui.canvas(
      height: :fixed(chart_rows),
      (edit frame) => chart.draw_differences(edit frame, [], :usual),
    )
    return
  }

  differ = change.counts[change.counts.size - 1].with_noun("cell differs", "cells differ")
  (word, color, details): (Text, Color, Text) = match verdict {
    :healed(after) => (
      "Healed",
      chart.healed_color,
      "the grids are identical since generation {change.generation + after}",
    )
    :apart(regions) =>
      ("Still apart", Look.only_new.color, "{differ}, in {regions} of {region_count} regions")
    :taken_over => ("Taken over", :red, "{differ}, across most of the grid")
  }

  ui.styled_text(
    [
      Run { text: word, style: Style { color, bold: true } },
      Run { text: ": {details}." },
      Run { text: " Flipped at {change.generation}.", style: Style { dim: true } },
    ],
    wraps: false,
  )
  bar_color = if verdict is :taken_over { color } else { Look.only_new.color }
  ui.canvas(
    height: :fixed(chart_rows),
    (edit frame) => chart.draw_differences(edit frame, change.counts, bar_color),
  )
}

fn advice(experiment: Experiment) -> Text {
  if experiment.change is some(change) {
    return "The flip is still to come, at generation {change.generation}."
  }

  if experiment.original.furthest == 0 { return "Press Space, and let it run for a while." }
  "Rewind with r, aim with the arrows, and flip one cell with f."
}

fn footer(app: App) {
  if app.notice is some(notice) { return ui.label(notice, style: Style { color: :yellow }) }
  ui.label("Space run  r rewind  , . step  f flip  v view  z zoom  q quit", style: Style {
    dim: true,
  })
}
