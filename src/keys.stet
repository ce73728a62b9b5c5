// What each key does.
import extra/tui { Key }
import ./app { Action }

pub table action_for(key: Key) -> Action? {
  :char(' ')               => :run_or_pause
  :char('r')               => :rewind_or_pause
  :char('.')               => :step
  :char(',')               => :step_back
  :char('>')               => :jump
  :char('<')               => :jump_back
  :char('g') or :home      => :go_to_start
  :char('-')               => :slower
  :char('+') or :char('=') => :faster
  :char('s')               => :scatter
  else                     => none
}
