import extra/tui
import ./keyboard {
  backspace, ctrl, down, enter, escape, home, left, right, shift_down, shift_home, shift_left, tab,
  up,
}

// Returns the action for the bytes that a terminal sends for one key.
fn action_of(bytes: Str) -> Action? {
  var parser = tui.InputParser.new(64)
  parser.push(bytes)
  parser.flush()
  action_for(parser.next() else panic("that isn't a key"))
}

// These are the keys as README.md lists them, and then some that do nothing.
test action_of {
  " "        => :run_or_pause
  "r"        => :rewind_or_pause
  ","        => :step_back
  "."        => :step
  "<"        => :jump_back
  ">"        => :jump
  "g"        => :go_back
  home       => :go_back
  "-"        => :slower
  "+"        => :faster
  "="        => :faster
  up         => :move(0, -1)
  down       => :move(0, 1)
  right      => :move(1, 0)
  left       => :move(-1, 0)
  shift_down => :move(0, 5)
  shift_left => :move(-5, 0)
  "f"        => :flip
  enter      => :flip
  "u"        => :undo_flip
  "v"        => :change_lens
  "z"        => :zoom
  "s"        => :set_up(:scatter)
  "["        => :set_up(:sparser)
  "]"        => :set_up(:denser)
  "w"        => :set_up(:wipe)
  "d"        => :set_up(:draw)
  tab        => :set_up(:switch_part)
  "0"        => :set_up(:toggle(0))
  "8"        => :set_up(:toggle(8))
  "p"        => :set_up(:next_preset)
  backspace  => :bring_back
  ctrl('h')  => :bring_back
  "m"        => :open_or_close_map
  "l"        => :on_map(:change_look_ahead)
  "b"        => :on_map(:best)
  "n"        => :on_map(:next)
  "t"        => :on_map(:slowest_to_heal)
  "c"        => :new_challenge
  escape     => :leave_challenge
  "h"        => :hint
  "a"        => :answer
  "?"        => :show_help
  "9"        => none
  ctrl('w')  => none
  shift_home => none
}
