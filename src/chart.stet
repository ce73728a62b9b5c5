// Draws what has happened over time.
import extra/tui { Color, Frame, Style }
import ./experiment { Experiment }
import ./palette { flip_color, healed_color }

const eighths: List<Text> = [" ", "▁", "▂", "▃", "▄", "▅", "▆", "▇", "█"]

// The top of the scale is at least this, so that a few stray cells don't look like a flood.
const min_scale = 32
const label_width = 7

// A line from generation 0 to the furthest that was reached, with a dot at the present and a
// diamond at the flip.
pub fn draw_timeline(edit frame: Frame, experiment: Experiment) {
  history = experiment.original
  end = " {history.furthest}"
  length = frame.columns - "0 ".size - end.size
  if length < 1 { return }

  present = history.generation * (length - 1) / max(history.furthest, 1)
  frame.put(0, 0, "0 {"━".repeat(present)}●", Style {})
  frame.append("─".repeat(length - 1 - present) + end, Style { dim: true })
  if experiment.change is some(change) {
    flip = change.generation * (length - 1) / max(history.furthest, 1)
    if flip != present {
      frame.put("0 ".size + flip, 0, "◆", Style { color: flip_color })
    }
  }
}

// Draws how many cells differed at each generation since the flip.
pub fn draw_differences(edit frame: Frame, counts: [Size], color: Color) {
  if frame.columns <= label_width or frame.rows == 0 { return }

  scale = max(counts.max() else 0, min_scale)
  bottom = frame.rows - 1
  for row in 0..frame.rows {
    label = if row == 0 { "{scale}" } else if row == bottom { "0" } else { "" }
    frame.put(0, row, "{label}│".pad_start(label_width), Style { dim: true })
  }

  for index, count in bars(counts, frame.columns - label_width) {
    column = label_width + index
    if count == 0 {
      frame.put(column, bottom, "_", Style { color: healed_color })
    }

    // This rounds up, so that even one differing cell gets a bar.
    height = (count * 8 * frame.rows).ceil_div(scale)
    for level in 0..height.ceil_div(8) {
      frame.put(column, bottom - level, eighths[min(height - 8 * level, 8)], Style { color })
    }
  }
}

// Fits the counts into `room` bars. A bar for several generations shows the largest of them, so
// it's at zero only if they all are.
fn bars(counts: [Size], room: Size) -> List<Size> {
  // Every bar is a count that was seen, so none is at zero unless the grids have been identical.
  claim every bar in result { counts.has(bar) }
  claim result.size == min(counts.size, room)
  claim if counts.size <= room { result == counts }

  // Once a change has healed, more and more zeros would only squeeze its story out of sight.
  shown = if counts.find(0) is some(healed) {
    counts.first_items(max(2 * healed, room))
  } else {
    counts
  }

  if shown.size <= room { return copy shown }
  List.filled_by(room, i => {
    shown[i * shown.size / room..(i + 1) * shown.size / room].max()
      else panic("a bar has a generation")
  })
}
