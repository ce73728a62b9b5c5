import extra/tui

// Returns the action for the bytes that a terminal sends for one key.
fn action_of(bytes: Str) -> Action? {
  var parser = tui.InputParser.new(64)
  parser.push(bytes)
  parser.flush()
  action_for(parser.next() else panic("that isn't a key"))
}

// These are the keys as README.md lists them, and then some that do nothing.
test action_of {
  " "         => :run_or_pause
  "r"         => :rewind_or_pause
  ","         => :step_back
  "."         => :step
  "<"         => :jump_back
  ">"         => :jump
  "g"         => :go_back
  "\x1b[H"    => :go_back
  "-"         => :slower
  "+"         => :faster
  "="         => :faster
  "\x1b[A"    => :move(0, -1)
  "\x1b[B"    => :move(0, 1)
  "\x1b[C"    => :move(1, 0)
  "\x1b[D"    => :move(-1, 0)
  "\x1b[1;2B" => :move(0, 5)
  "\x1b[1;2D" => :move(-5, 0)
  "f"         => :flip
  "\r"        => :flip
  "u"         => :undo_flip
  "v"         => :change_lens
  "z"         => :zoom
  "s"         => :set_up(:scatter)
  "["         => :set_up(:sparser)
  "]"         => :set_up(:denser)
  "w"         => :set_up(:wipe)
  "d"         => :set_up(:draw)
  "\t"        => :set_up(:switch_part)
  "0"         => :set_up(:toggle(0))
  "8"         => :set_up(:toggle(8))
  "p"         => :set_up(:next_preset)
  "\x7f"      => :bring_back
  "\x08"      => :bring_back
  "m"         => :open_or_close_map
  "l"         => :on_map(:change_look_ahead)
  "b"         => :on_map(:best)
  "n"         => :on_map(:next)
  "t"         => :on_map(:slowest_to_heal)
  "c"         => :new_challenge
  "\x1b"      => :leave_challenge
  "h"         => :hint
  "a"         => :answer
  "?"         => :show_help
  "9"         => none
  "\x17"      => none
  "\x1b[1;2H" => none
}
