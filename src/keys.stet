// What each key does.
import extra/tui { Event, Key }
import ./app { Action }

// How far Shift and an arrow move the cursor.
const stride = 5

pub fn action_for(event: Event) -> Action? {
  match event {
    :key(:char(digit), :plain) if digit is '0'..='8' => :set_up(:toggle(Int(digit) - Int('0')))
    :key(:char('h'), :ctrl) => :bring_back  // Some terminals send this for Backspace.
    :key(key, :plain) => plain_action(key)
    :key(key, :shift) => {
      some(:move(right, down)) = plain_action(key) else return none
      :move(right * stride, down * stride)
    }
    else => none
  }
}

table plain_action(key: Key) -> Action? {
  :char(' ')               => :run_or_pause
  :char('r')               => :rewind_or_pause
  :char('.')               => :step
  :char(',')               => :step_back
  :char('>')               => :jump
  :char('<')               => :jump_back
  :char('g') or :home      => :go_back
  :char('-')               => :slower
  :char('+') or :char('=') => :faster
  :left                    => :move(-1, 0)
  :right                   => :move(1, 0)
  :up                      => :move(0, -1)
  :down                    => :move(0, 1)
  :char('f') or :enter     => :flip
  :char('u')               => :undo_flip
  :char('v')               => :change_lens
  :char('z')               => :zoom
  :char('s')               => :set_up(:scatter)
  :char('[')               => :set_up(:sparser)
  :char(']')               => :set_up(:denser)
  :char('w')               => :set_up(:wipe)
  :char('d')               => :set_up(:draw)
  :char('p')               => :set_up(:next_preset)
  :backspace               => :bring_back
  :char('m')               => :open_or_close_map
  :char('l')               => :on_map(:change_look_ahead)
  :char('b')               => :on_map(:best)
  :char('n')               => :on_map(:next)
  :char('t')               => :on_map(:slowest_to_heal)
  :char('c')               => :new_challenge
  :escape                  => :leave_challenge
  :char('h')               => :hint
  :char('a')               => :answer
  :char('?')               => :show_help
  :tab                     => :set_up(:switch_part)
  else                     => none
}

pub const help: List<(Text, Text)> = [
  ("Space  r", "run or pause, and rewind"),
  (", .  < >", "go back or forward by 1, and by 10"),
  ("g", "go back to the flip, and then to the start"),
  ("- +", "slow down or speed up"),
  ("arrows", "aim, and with Shift aim faster"),
  ("f  u", "flip the cell, and undo the flip"),
  ("v  z", "view the old or new history alone, and zoom"),
  ("m  l", "map every flip, and change its look-ahead"),
  ("b  n  t", "go to its best, next best or slowest to heal"),
  ("s  [ ]", "scatter again, and more thinly or thickly"),
  ("w  d", "wipe the grid, and draw or erase a cell"),
  ("Tab", "choose birth or survival"),
  ("0-8  p", "change its neighbor counts, or take a preset"),
  ("Backspace", "bring back a game that was replaced"),
  ("c  Esc", "start a challenge, and go back to free play"),
  ("h", "get a hint, and ask again for a closer one"),
  ("a", "show the challenge's answer"),
  ("q", "quit"),
]
