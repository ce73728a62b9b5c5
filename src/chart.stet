// Draws what has happened over time.
import extra/tui { Frame, Style }
import ./board { Look }
import ./experiment { Experiment }

// A line from generation 0 to the furthest that was reached, with a dot at the present and a
// diamond at the flip.
pub fn draw_timeline(edit frame: Frame, experiment: Experiment) {
  history = experiment.original
  end = " {history.furthest}"
  length = frame.columns - "0 ".size - end.size
  if length < 1 { return }

  present = history.generation * (length - 1) / max(history.furthest, 1)
  frame.put(0, 0, "0 {"━".repeat(present)}●", Style {})
  frame.append("─".repeat(length - 1 - present) + end, Style { dim: true })
  if experiment.change is some(change) {
    flip = change.generation * (length - 1) / max(history.furthest, 1)
    if flip != present {
      frame.put("0 ".size + flip, 0, "◆", Style { color: Look.only_new.color })
    }
  }
}
