// Draws what has happened over time.
import extra/tui { Frame, Style }
import ./history { History }

// A line from generation 0 to the furthest that was reached, with a dot at the present.
pub fn draw_timeline(edit frame: Frame, history: History) {
  end = " {history.furthest}"
  length = frame.columns - "0 ".size - end.size
  if length < 1 { return }

  present = history.generation * (length - 1) / max(history.furthest, 1)
  frame.put(0, 0, "0 {"━".repeat(present)}●", Style {})
  frame.append("─".repeat(length - 1 - present) + end, Style { dim: true })
}
