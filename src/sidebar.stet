// The panel beside the board.
import extra/term_ui as ui
import extra/tui { Run, Style }
import ./app { App, Lens }
import ./board { Look }

pub const width = 24

const muted = Style { dim: true }

table describe(lens: Lens) -> Str {
  :both     => "both histories"
  :old_only => "the old history"
  :new_only => "the new history"
}

pub fn show(app: App) {
  ui.column(width: :fixed(width), gap: 1, () => {
    ui.column(() => legend(app))
    ui.column(() => cursor(app))
  })
}

fn legend(app: App) {
  ui.label("Showing {describe(app.lens)}")
  if app.lens is not :both { return }
  for look in [Look.alive, :only_new, :only_old, :in_reach] {
    ui.styled_text(
      [
        Run { text: look.glyph, style: look.style() },
        Run { text: " {look.meaning}", style: muted },
      ],
      wraps: false,
    )
  }
}

fn cursor(app: App) {
  state = if app.experiment.old_grid().is_alive(app.cursor) { "alive" } else { "empty" }
  ui.label("Cursor {app.cursor.x},{app.cursor.y}: {state}")
}
