fn drawn(counts: [Size], room: Int) -> List<Text> {
  var frame = Frame.new((label_width + room, 2))
  draw_differences(edit frame, counts, :usual)
  frame.text().lines().map(line => line.trim_end())
}

test "the bars are scaled to the peak, and one cell still shows" {
  expect drawn([1, 400, 800, 500, 1, 0, 0], 10) == ["   800│  █▂", "     0│▁███▁__"]
}

test "a long run is squeezed to fit, and keeps its peaks" {
  expect bars([1, 2, 9, 1, 1, 3, 4], 3) == [2, 9, 4]
}

test "a change that healed long ago keeps half the chart" {
  var counts: List<Size> = [1, 5, 3, 2]
  counts.grow_by(1000, 0)
  expect bars(counts, 4) == [5, 3, 0, 0]
}

test "no bar is at zero while the change lasts" (counts: List<u8>, room: u8) {
  lasting: List<Size> = counts.map(count => Size(count) + 1)
  fitted = bars(lasting, Size(room) + 1)
  expect fitted.size == min(counts.size, Size(room) + 1) and fitted.max() == lasting.max()
  expect not fitted.has(0)
}
