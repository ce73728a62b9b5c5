// A line's length only depends on how many digits its numbers have, so these are the ends of each.
const tries_to_show = [0, 9, 10, 99, 100, 999, 1_000, 9_999, 10_000, 99_999, 100_000, 999_999]

test "any count of flips that work, and up to 999,999 tries, fit the panel whole" {
  (count, tries) = (each(1..=20), each(tries_to_show))
  line = tally(count, tries)
  expect line.char_count() <= width
  expect line.words().filter_map(word => word.replace(",", "").to_int()) == [count, tries]

  // It's only reworded if it has to be.
  usual = "{count} {if count == 1 { "flip works" } else { "flips work" }}. Tries: {tries}"
  expect line == usual or usual.size > width
}
