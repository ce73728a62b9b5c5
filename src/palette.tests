// These judge the colors on the screen by how they look, so they name none of the palette's
// numbers.
import colors
import extra/tui
import ./challenge
import ./grid { Cell }
import ./player { Player }
import ./reading { board_of, overview_color_at, sidebar_of, status_line, tile_of, tiles_on }
import ./tiles { close_up_tile }

// A color in Oklab, where equal distances look about equally different. Black to white is 1.
data Shade { lightness: F64, a: F64, b: F64 }

// A difference that's plain at a glance. One that can just be seen is about 0.02.
const plain = 0.15

// A gray that's less light than this looks black.
const near_black = 0.2

fn Shade.distance(self, other: Shade) -> F64 {
  ((@lightness - other.lightness).powi(2) + (@a - other.a).powi(2) + (@b - other.b).powi(2)).sqrt()
}

fn Shade.hue(self) -> Text {
  if (@a * @a + @b * @b).sqrt() < 0.04 { return "gray" }
  degrees = @b.atan2(@a).to_degrees().to_int_clamped(-180, 180).floor_mod(360)
  match degrees {
    20..=35 => "red"
    40..=75 => "orange"
    95..=120 => "yellow"
    130..=165 => "green"
    225..=275 => "blue"
    305..=345 => "purple"
    else => "{degrees} degrees"
  }
}

// Terminals agree on colors 16 to 255: a cube of 6 by 6 by 6, and then 24 grays.
fn shade_of(color: Color) -> Shade {
  :numbered(number) = color else panic("{color} depends on the terminal's theme")
  levels: [u8] = [0, 95, 135, 175, 215, 255]
  rgb = if number >= 232 {
    gray = 8 + 10 * (number - 232)
    colors.rgb(gray, gray, gray)
  } else {
    at = number - 16
    colors.rgb(levels[at / 36], levels[at / 6 % 6], levels[at % 6])
  }

  (lightness, a, b) = rgb.to_oklab()
  Shade { lightness, a, b }
}

// Returns the shades that take up much of a tile. A few dots of ink don't count.
fn body(glyph: Str, style: Style) -> List<Shade> {
  match glyph {
    "██" => [shade_of(style.color)]
    "▒▒" => [shade_of(style.color), shade_of(style.background)]
    else => [shade_of(style.background)]
  }
}

// Returns the style of each kind of tile on a challenge's board.
fn Player.styles(edit self) -> Map<Text, Style> {
  var styles = Map<Text, Style>()
  for _, tile in tiles_on(@frame()) {
    expect styles.get_or_insert(tile.glyph, tile.style) == tile.style
  }

  styles
}

// This hint overlaps the patch, so the board has all eight kinds of cell, and the cursor.
fn aiming_styles() -> Map<Text, Style> {
  var player = Player.new(seed: 24)
  _ = player.press("ch")
  styles = player.styles()
  expect styles.size == 9
  styles
}

fn aiming_body(glyph: Str) -> List<Shade> {
  body(glyph, aiming_styles().get(glyph) else panic("{glyph} isn't on the board"))
}

test "a live cell is plainly lighter than an empty one, in the square, the patch, both or neither" {
  (alive, empty) = each(("██", "  "), ("▒▒", ". "), ("##", "··"), ("@@", "::"))
  dark = aiming_body(empty)[0]
  expect aiming_body(alive).all(shade => shade.lightness >= dark.lightness + 2.0 * plain)
}

test "the square is green, the patch is purple, and the rest of the board is gray" {
  (glyphs, hue) = each(
    (["▒▒", ". "], "green"),
    (["@@", "::"], "purple"),
    (["##", "··"], "purple"),
    (["██", "  "], "gray"),
  )
  for glyph in glyphs { expect aiming_body(glyph).all(shade => shade.hue() == hue) }
}

test "a mark's ink is green, and plain on its background" {
  style = aiming_styles().get(each("▒▒", ". ", "@@", "::")) else panic("it isn't on the board")
  expect shade_of(style.color).hue() == "green"
  expect shade_of(style.color).distance(shade_of(style.background)) >= 0.1
}

test "every character of the close-up can be read, as can the cursor on any cell" {
  var player = Player.new(seed: 24)
  _ = player.press("ch")
  var tiles =
    Look.all.map(look => (look.glyph, look.style())) + Look.all.map(look => patch_tile(look))
  for y in 0..challenge.height {
    for x in 0..challenge.width {
      player.aim_at(Cell { x, y })
      (glyph, style) = close_up_tile(player.app, player.app.cursor())
      expect glyph == "[]"
      tiles.push(("[]", style))
    }
  }

  for (glyph, style) in tiles {
    if glyph is "██" | "  " { continue }  // These have only one color.
    expect shade_of(style.color).distance(shade_of(style.background)) >= plain
  }
}

test "the histories are gray where they agree, orange for the new and blue for the old" {
  expect [Look.alive, :only_new, :only_old, :in_reach, :dead].map(
    look => shade_of(look.color).hue()
  ) == ["gray", "orange", "blue", "gray", "gray"]
  for look in Look.all {
    expect body(look.glyph, look.style()) == [shade_of(look.color)]
  }
}

test "no two of the overview's colors can be mixed up" {
  shades =
    (Look.all.map(look => look.color) + [cursor_on_empty_color, cursor_on_life_color]).map(shade_of)
  for i, shade in shades {
    // The shade of a flip's reach is meant to be faint.
    for other in shades[..i] { expect shade.distance(other) >= 0.1 }
  }
}

// Returns what a terminal with 16 colors is sent for a color.
fn in_16_colors(color: Color) -> Text {
  tui.format_runs([tui.Run { text: "▀", style: Style { color } }], :ansi16)
}

test "with 16 colors, the cursor doesn't look like a cell that's only in the new history" {
  expect in_16_colors(cursor_on_empty_color) != in_16_colors(Look.only_new.color)
}

// The shade of a flip's reach is too faint for 16 colors, where it's drawn as empty.
test "with 16 colors, no two of the overview's other colors are the same" {
  looks = Look.all.filter(look => look is not :in_reach)
  sent = (looks.map(look => look.color) + [cursor_on_empty_color, cursor_on_life_color]).map(
    in_16_colors
  )
  expect Set.of(sent).size == sent.size
}

test "with 16 colors, a challenge's live and empty cells differ in and out of the square and patch" {
  glyphs: List<Text> = ["██", "  ", "▒▒", ". ", "##", "··"]
  styles = aiming_styles()
  sent = glyphs.map(glyph => in_16_colors(styles[glyph].background))
  expect Set.of(sent).size == sent.size
}

test "without color, each kind of cell has its own glyph" {
  expect Look.all.map(look => look.glyph) == ["██", "++", "--", ". ", "  "]
}

test "the legend's samples look like the cells that they explain" {
  var player = Player.new(seed: 24)
  _ = player.press("ch")
  on_board = player.styles()
  var samples = List<Text>()
  for row in sidebar_of(player.frame()) {
    // A sample has a background, and no other text in the legend does.
    for pair in row.filter(((_, style)) => style.background is not :usual).chunks(2) {
      if pair.size < 2 { continue }
      sample = tile_of(pair)
      style = on_board.get(sample.glyph) else continue
      expect sample.style == style
      samples.push(sample.glyph)
    }
  }

  expect samples == ["··", "██", "##", "▒▒", "@@", ". ", "::"]
}

fn map_colors() -> List<Color> {
  Kind.all.map(kind => kind.color) + [cursor_on_empty_color, cursor_on_life_color]
}

test "the map's five kinds and the cursor differ plainly in color, and still differ with 16" {
  shades = map_colors().map(shade_of)
  for i, shade in shades {
    for other in shades[..i] { expect shade.distance(other) >= plain }
  }

  expect Set.of(map_colors().map(in_16_colors)).size == 7
}

test "the map is black, blue, orange or red, by what a flip comes to" {
  set_time_limit(120s)
  var player = Player.new(seed: 3)
  _ = player.press(">".repeat(10) + "m")
  _ = player.finish_map()
  drawn = board_of(player.frame())
  cases: List<(Cell, Text, Text)> = [
    (Cell { x: 4, y: 0 }, "gray", "heals at generation 101"),
    (Cell { x: 34, y: 7 }, "blue", "heals at generation 107"),
    (Cell { x: 0, y: 0 }, "orange", "still apart at generation 200, 184 cells differ"),
    (Cell { x: 2, y: 0 }, "red", "taken over at generation 200, 244 cells differ"),
  ]
  for (cell, hue, forecast) in cases {
    shade = shade_of(overview_color_at(drawn, cell))
    expect shade.hue() == hue and (shade.lightness < near_black) == (hue == "gray")
    player.aim_at(cell)
    expect status_line(player.press("")) == "Flip here: {forecast}."
  }
}

test "every character of the map's close-up can be read, with 256 colors or 16" {
  kind = each(Kind.all)
  expect shade_of(kind.ink).distance(shade_of(kind.color)) >= plain
  expect in_16_colors(kind.ink) != in_16_colors(kind.color)
}
