// The panel beside the board.
import extra/term_ui as ui
import extra/tui { Run, Style }
import ./app { App }
import ./challenge { Level }
import ./flip_map { FlipMap }
import ./palette { Kind, Look, Mark }
import ./playback { Lens }
import ./preset { Preset }
import ./round { Round }
import ./rule { Part }
import ./tiles { kind_of }

pub const width = 24

const muted = Style { dim: true }

table describe(lens: Lens) -> Str {
  :both     => "both histories"
  :old_only => "the old history"
  :new_only => "the new history"
}

pub fn show(app: App) {
  ui.column(width: :fixed(width), gap: 1, () => {
    ui.column(() => if app.round is some(round) { briefing(round, app.level) } else { setup(app) })
    ui.column(() => legend(app))
    ui.column(() => cursor(app))
  })
}

fn setup(app: App) {
  chosen = app.experiment().original.rule
  ui.label("Rule: {Preset.of(chosen)?.title else "your own"}", style: Style { bold: true })
  for part in Part.all {
    var runs: List<Run> = [
      Run { text: "{if part == app.free_play.part { ">" } else { " " }} {part.name.pad_end(9)}" },
    ]
    for count, is_chosen in chosen.counts(part) {
      runs.push(
        if is_chosen {
          Run { text: "{count}", style: Style { bold: true } }
        } else {
          Run { text: "·", style: muted }
        }
      )
    }

    ui.styled_text(runs, wraps: false)
  }

  ui.label("Tab 0-8 edit  p presets", style: muted)
  ui.label("Scatter: {app.free_play.game.density}% alive", style: Style { bold: true })
  ui.label("s again  [ ] density", style: muted)
}

fn briefing(round: Round, level: Level) {
  puzzle = round.puzzle()
  ui.label("Challenge {level}", style: Style { bold: true })
  rule_line(puzzle.rule.notation())
  ui.label("Flip one cell so that")
  ui.styled_text(
    [
      Run { text: "the " },
      Run { text: "··patch··", style: palette.patch_style },
      Run { text: " is " },
      Run { text: puzzle.goal.name, style: Style { bold: true } },
    ],
    wraps: false,
  )
  ui.label("at generation {puzzle.deadline}.")
  ui.label(
    if puzzle.goal is :alive { "One live cell is enough." } else { "No cell in it may live." },
    style: muted,
  )
  ui.label(tally(round.attempt.challenge.solution_count, round.tries), style: muted)
}

// Many tries only fit without the word "flips".
fn tally(solution_count: Size, tries: Size) -> Text {
  tried = "Tries: {tries.with_commas()}"
  line = "{solution_count.with_noun("flip works", "flips work")}. {tried}"
  if line.size <= width { line } else { "{solution_count.with_noun("works", "work")}. {tried}" }
}

// The longest rules only fit without their label.
fn rule_line(notation: Str) {
  labeled = "Rule: {notation}"
  ui.label(if labeled.size <= width { labeled } else { notation }, style: muted)
}

fn legend(app: App) {
  if app.map() is some(map) { return map_legend(map, app.free_play.is_close_up) }

  ui.label("Showing {describe(app.lens())}")
  if app.lens() is not :both { return }
  if app.aiming_round() is not none { return aiming_legend() }
  for look in [Look.alive, :only_new, :only_old] { look_row(look) }
  if app.round is not none { patch_row() }
  look_row(:in_reach)
}

// This leaves just enough room for the cursor's line, at 80 by 24.
fn map_legend(map: FlipMap, is_close_up: Bool) {
  ui.label("Map: {map.look_ahead} generations on")
  for kind in Kind.all {
    count = map.outcomes.sum(row => row.count(outcome => kind_of(outcome) == kind))
    sample = Run { text: kind.glyph, style: kind.style() }
    number = Run { text: count.with_commas().pad_start(width - 2 - kind.meaning.size) }
    ui.styled_text([sample, caption(kind.meaning), number], wraps: false)
  }

  if is_close_up {
    ui.styled_text([Run { text: palette.life_glyph }, caption("alive")], wraps: false)
  } else {
    ui.label("z shows the live cells", style: muted)
  }
}

fn look_row(look: Look) {
  ui.styled_text([look_sample(look), caption(look.meaning)], wraps: false)
}

// This goes below the same three kinds of cell as they look outside the patch.
fn patch_row() {
  samples = [Look.alive, :only_new, :only_old].flat_map(look => {
    (text, style) = palette.patch_tile(look)
    [Run { text, style }, caption("")]
  })

  ui.styled_text(samples + [Run { text: "in the patch", style: muted }], wraps: false)
}

// This has no more rows than the usual legend, so the cursor's line fits below it.
fn aiming_legend() {
  flipped = [look_sample(:only_new), caption(""), look_sample(:only_old), caption("flipped")]
  ui.styled_text([look_sample(:alive), caption("alive  ")] + flipped, wraps: false)
  patch_row()
  ui.label("Marks of where to look:")
  marks_row(:alive, :alive_in_patch)
  marks_row(:empty, :empty_in_patch)
}

fn marks_row(outside: Mark, inside: Mark) {
  ui.styled_text(
    [mark_sample(outside), caption("{outside.name}  "), mark_sample(inside), caption("in patch")],
    wraps: false,
  )
}

fn look_sample(look: Look) -> Run { Run { text: look.glyph, style: look.style() } }
fn mark_sample(mark: Mark) -> Run { Run { text: mark.glyph, style: mark.style() } }
fn caption(text: Str) -> Run { Run { text: " {text}", style: muted } }

fn cursor(app: App) {
  state = if app.is_cursor_on_life() { "alive" } else { "empty" }
  ui.label("Cursor {app.cursor().x},{app.cursor().y}: {state}")
}
