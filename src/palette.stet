// Every color in the game, and the characters that show a cell in the close-up.
import extra/tui { Color, Style }

const black: Color = :numbered(16)

// The glyphs are for the close-up, where they tell cells apart even without color.
pub table Look | color: Color   | glyph: Str | meaning: Str {
  alive        | :numbered(248) | "██"       | "alive in both"
  only_new     | :numbered(208) | "++"       | "only in the new"
  only_old     | :numbered(32)  | "--"       | "only in the old"
  in_reach     | :numbered(236) | ". "       | "in the flip's reach"
  dead         | :numbered(233) | "  "       | "empty"
}

pub fn Look.style(self) -> Style {
  ink: Color = match self {
    :alive => @color
    :in_reach => :numbered(243)
    :only_new | :only_old | :dead => black
  }

  Style { color: ink, background: @color }
}

pub const patch_style = Style { color: :numbered(219), background: :numbered(90) }

// A disagreement in the patch has one character of the patch's, and one of its own.
pub fn patch_tile(seen: Look) -> (Str, Style) {
  match seen {
    :alive => ("##", Style { color: patch_style.background, background: patch_style.color })
    :only_new => ("#+", Style { color: patch_style.background, background: seen.color })
    :only_old => ("·-", Style { ..patch_style, color: seen.color, bold: true })
    :in_reach | :dead => ("··", patch_style)
  }
}

// A mark shows where to look for a challenge's flip. Each kind of cell has its own, so that a mark
// hides nothing, even without color. They're green, and the patch keeps its colors behind them.
pub table Mark   | glyph: Str | color: Color   | background: Color {
  alive          | "▒▒"       | :numbered(157) | :numbered(77)
  empty          | ". "       | :numbered(157) | :numbered(22)
  alive_in_patch | "@@"       | :numbered(22)  | patch_style.color
  empty_in_patch | "::"       | :numbered(157) | patch_style.background
}

pub fn Mark.style(self) -> Style { Style { color: @color, background: @background, bold: true } }

// The kinds of cell on the map. None is green or pink, since the cursor is.
pub table Kind | color: Color   | ink: Color     | glyph: Str | meaning: Str {
  heals_in_one | :numbered(233) | :numbered(248) | "."        | "heals in one"
  heals_later  | :numbered(32)  | :numbered(231) | "o"        | "heals later"
  still_apart  | :numbered(208) | :numbered(231) | "+"        | "still apart"
  taken_over   | :numbered(160) | :numbered(231) | "X"        | "taken over"
  unknown      | :numbered(241) | :numbered(250) | "?"        | "not worked out"
}

pub fn Kind.style(self) -> Style { Style { color: @ink, background: @color } }

// In the map's close-up, this follows the kind's glyph if the cell is alive.
pub const life_glyph = "█"

pub fn Kind.tile(self, is_alive: Bool) -> (Text, Style) {
  ("{@glyph}{if is_alive { life_glyph } else { " " }}", @style())
}

pub const cursor_glyph = "[]"
const cursor_color: Color = :numbered(226)
pub const map_cursor_style = Style { color: cursor_color, background: black, bold: true }

// Off the map, the cursor keeps the background of the tile that it covers.
pub fn cursor_style(seen: Look, background: Color) -> Style {
  color = if seen is :alive | :only_new { black } else { cursor_color }
  Style { color, background, bold: true }
}

// The overview has only color to show the cursor by. Yellow won't do there, because a terminal with
// 16 colors draws orange as yellow.
pub const cursor_on_empty_color: Color = :numbered(213)
pub const cursor_on_life_color: Color = :numbered(46)

// These are for the lines and the chart below the board.
pub const flip_color = Look.only_new.color
pub const healed_color: Color = :green
pub const apart_color = Look.only_new.color
pub const taken_over_color: Color = :red
pub const solved_color = healed_color
pub const missed_color: Color = :yellow
pub const notice_color: Color = :yellow
