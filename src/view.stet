// What the screen shows.
import extra/term_ui as ui
import extra/tui { Run, Style }
import ./app { App, Motion }
import ./board
import ./chart
import ./experiment { Experiment }
import ./grid { Side }
import ./keys
import ./palette { apart_color, notice_color, taken_over_color }
import ./sidebar
import ./status
import ./verdict { judge }

// Without `uses_alt`, a key that's held with Alt would arrive as Esc and then that key.
pub const options = ui.Options { uses_mouse: false, uses_alt: true }

const chart_rows = 4

// The title, the timeline, the verdict and the keys each take a row too.
const other_rows = chart_rows + 4
const gap = 2
const min_side = 16

table describe(motion: Motion) -> Str {
  :paused    => "paused"
  :running   => "running"
  :rewinding => "rewinding"
}

// Returns the size of grid that fills the board in a window of this size.
pub fn room_in(columns: Int, rows: Int) -> (Side, Side) {
  (max(columns - gap - sidebar.width, min_side), max(2 * (rows - other_rows), min_side))
}

// This runs several times for each key or timer, so the game only changes inside a handler.
pub fn show(edit app: App) {
  ui.intercept_keys(event => {
    if event is :key(:char('q'), :plain) {
      ui.quit()
    } else if app.shows_help {
      :key(_, held) = event else return false
      app.shows_help = false

      // Ctrl-C and Ctrl-Z still have to reach the event loop.
      if held.has_ctrl { return false }
    } else {
      app.apply(keys.action_for(event) else return false)
    }

    true
  })

  if app.motion is not :paused and ui.every("tick", 1s / app.speed()) { app.tick() }
  if app.map()?.is_complete() == false and ui.every("map", 1ms) { app.work_on_map() }

  ui.with_size((columns, rows) => {
    app.room = room_in(columns, rows)
    title(app)
    ui.row(height: :fill, gap: gap, () => {
      ui.canvas((edit frame) => board.draw(edit frame, app))
      sidebar.show(app)
    })

    ui.canvas(height: :fixed(1), (edit frame) => chart.draw_timeline(edit frame, app.experiment()))
    status.show(app)
    differences(app.experiment())
    footer(app)
  })

  if app.shows_help { help() }
}

fn title(app: App) {
  ui.styled_text(
    [
      Run { text: "One Cell Changed", style: Style { bold: true } },
      Run { text: "   generation {app.experiment().generation()}" },
      Run { text: "   {app.population()} alive" },
      Run { text: "   {describe(app.motion)}, {app.speed()} a second", style: Style { dim: true } },
    ],
    wraps: false,
  )
}

fn differences(experiment: Experiment) {
  verdict = judge(experiment)
  counts: List<Size> = if verdict is none { [] } else { experiment.change?.counts else [] }
  color = if verdict is some(:taken_over) { taken_over_color } else { apart_color }
  ui.canvas(
    height: :fixed(chart_rows),
    (edit frame) => chart.draw_differences(edit frame, counts, color),
  )
}

fn footer(app: App) {
  if app.notice is some(notice) {
    return ui.label(notice, style: Style { color: notice_color })
  }

  hints = if app.map() is not none {
    "m close map  l look-ahead  b best  n next  t slowest  f flip  ? keys  q quit"
  } else if app.round is none {
    "Space run  r rewind  ,. step  f flip  m map  z zoom  c challenge  ? keys  q quit"
  } else {
    "f flip  , . step  h hint  a answer  c next  Esc free play  ? keys  q quit"
  }

  ui.label(hints, style: Style { dim: true })
}

fn help() {
  ui.dialog("help", "Keys", width: :fixed(62), () => {
    for (pressed, effect) in keys.help { ui.label("{pressed.pad_end(11)}{effect}") }
    ui.label("Press any other key to go on.", style: Style { dim: true }, align: :right)
  })
}
