import ./grid { Cell, Grid }
import ./rule { life }

fn drawn(counts: [Size], room: Int) -> List<Text> {
  var frame = Frame.new((label_width + room, 2))
  draw_differences(edit frame, counts, :usual)
  frame.text().lines().map(line => line.trim_end())
}

test "the bars are scaled to the peak, and one cell still shows" {
  expect drawn([1, 400, 800, 500, 1, 0, 0], 10) == ["   800│  █▂", "     0│▁███▁__"]
}

test "a long run is squeezed to fit, and keeps its peaks" {
  expect bars([1, 2, 9, 1, 1, 3, 4], 3) == [2, 9, 4]
}

test "a change that healed long ago keeps half the chart" {
  var counts: List<Size> = [1, 5, 3, 2]
  counts.grow_by(1000, 0)
  expect bars(counts, 4) == [5, 3, 0, 0]
}

test "no bar is at zero while the change lasts" (counts: List<u8>, room: u8) {
  lasting: List<Size> = counts.map(count => Size(count) + 1)
  fitted = bars(lasting, Size(room) + 1)
  expect fitted.size == min(counts.size, Size(room) + 1) and fitted.max() == lasting.max()
  expect not fitted.has(0)
}

test "each generation is in one bar, in order, and no bar has two more of them than another" {
  (generations, room) = (each(7, 8, 13, 14, 15, 100), 7)
  var owners = List<Int>()
  for peak in 0..generations {
    fitted = bars(List.filled_by(generations, at => if at == peak { 9 } else { 1 }), room)
    expect fitted.count(bar => bar == 9) == 1
    owners.push(fitted.find(9) else panic("the peak was lost"))
  }

  expect owners.is_sorted()
  for bar in 0..room {
    expect owners.count(owner => owner == bar) - generations / room is 0 | 1
  }
}

test "a bar is as tall as its count, rounded up to an eighth of a row" (counts: [u8; 12]) {
  lines = drawn(counts.map(count => Size(count)), 12).map(line => line.pad_end(19).char_list())
  scale = max(Int(counts.max() else 0), 32)
  expect lines[0][..7].map(c => "{c}").join("").trim() == "{scale}│"
  for index, count in counts {
    column = lines.map(line => line[7 + index])
    height = column.sum(c => " ▁▂▃▄▅▆▇█".char_list().find(c) else 0)
    expect (height - 1) * scale < 16 * Int(count) <= height * scale
    expect (column[1] == '_') == (count == 0)
    expect column[0] == ' ' or column[1] == '█'
  }
}

fn timeline(flip: Size, furthest: Size, present: Size) -> Text {
  var experiment = Experiment.new(Grid.empty(3, 3), life), frame = Frame.new((16, 1))
  experiment.go_to(flip)
  experiment.flip(Cell { x: 0, y: 0 })
  experiment.go_to(furthest)
  experiment.go_to(present)
  draw_timeline(edit frame, experiment)
  frame.text().trim_end()
}

test timeline {
  4, 20, 12  => "0 ━━◆━━━●──── 20"
  16, 20, 0  => "0 ●───────◆── 20"
  0, 20, 20  => "0 ◆━━━━━━━━━● 20"
  10, 20, 10 => "0 ━━━━━●───── 20"
}
