// How Backspace brings back a game that was replaced.
import ./app { App }
import ./experiment { Experiment }
import ./grid { Cell }
import ./keyboard { backspace, ctrl, down, escape, left, right, shift_left, shift_right, tab }
import ./player { Player }
import ./reading { above_footer, alive, footer_line, map_counts }

test "a drawing that was scattered over comes back, and pressing on comes round to it again" {
  var player = Player.new(seed: 3)
  drawing = player.press("wd{right}d{down}d{left}d")
  expect alive(drawing) == 4 and alive(player.press("s")) == 528 and alive(player.press("u")) == 528

  expect player.press(backspace) == drawing and drawing.contains("Cursor 27,17:")
  for (x, y) in [(27, 16), (28, 16), (27, 17), (28, 17)] {
    expect player.grid().is_alive(Cell { x, y })
  }

  for count in [3, 2, 1, 0, 496, 528] { expect alive(player.press(backspace)) == count }
  expect player.press(backspace) == drawing
}

test "both histories come back after an arrow key that arrived in two pieces" {
  (key, replaced) = each((right, 1), (shift_right, 3))
  var player = Player.new(seed: 3)
  screen = player.press(">>f.>")
  before = player.frame().runs()
  expect screen.contains("generation 31   254 alive")
  expect screen.contains("Still apart: 47 cells differ, in 3 of 16 regions. Flipped at 20.")

  _ = player.press(escape)
  scattered = player.press(key.trim_prefix(escape))
  expect alive(scattered) == 429 and scattered.contains("Scatter: 25%")

  _ = player.press(backspace.repeat(replaced))
  expect player.frame().runs() == before
  expect screen.contains("Scatter: 30%") and screen.contains("Rule: Life")
  expect player.press("g").contains("generation 20 ")
  expect player.press("g").contains("generation 0   496 alive")
}

test "an open map stays open, and is about the game that came back" {
  set_time_limit(120s)
  var player = Player.new(seed: 3)
  expect player.press(">>f.>mp").contains("Rule: HighLife")
  screen = player.press(backspace)
  expect screen.contains("Rule: Life") and screen.contains("generation 31 ")
  expect map_counts(player.finish_map()) == "640 74 125 889 0"
}

test "with nothing kept, or in a challenge, Backspace only gives a notice" {
  (keys, notice) = each(("", "No game"), ("{tab}.d", "No game"), ("9 ", "No game"), ("scf", "Esc"))
  var player = Player.new(seed: 3)
  before = player.press(keys)
  screen = player.press(backspace)
  expect above_footer(screen) == above_footer(before) and footer_line(screen) == player.app.notice
  expect footer_line(screen).contains(notice)
}

test "the last 20 games are kept, even through a challenge" {
  var player = Player.new(seed: 3)
  expect alive(player.press("s".repeat(25))) == 561
  _ = player.press("c" + backspace + escape)
  expect alive(player.press(backspace)) == 553
  expect alive(player.press(backspace.repeat(19))) == 517
  expect alive(player.press(backspace)) == 561
}

test "the oldest game is dropped for a new one, even if Backspace left it" {
  var player = Player.new(seed: 3)
  expect alive(player.press("s".repeat(25))) == 561
  expect alive(player.press(backspace)) == 553 and alive(player.press("d")) == 554
  var counts = List<Int>()
  for _ in 0..21 { counts.push(alive(player.press(backspace))) }
  expect (counts[0], counts[19], counts[20]) == (553, 517, 554) and not counts.has(561)
}

test "Ctrl-H brings back a game too, and neither Tab's choice nor the random numbers go back" {
  var player = Player.new(seed: 3), other = Player.new(seed: 3)
  opening = player.grid()
  expect alive(player.press("s")) == 528
  screen = player.press(tab + ctrl('h'))
  expect player.grid() == opening and alive(screen) == 496 and screen.contains("> survival")
  expect alive(player.press("s")) == 481 and alive(other.press("ss")) == 481
  expect player.grid() == other.grid()
}

// All that has to come back: the grid, rule, histories, flip and generation, the density and the
// cursor.
type Snapshot = (Experiment, Int, Cell)

fn snapshot(app: App) -> Snapshot { (app.sandbox(), app.free_play.game.density, app.cursor()) }

// Presses one key, and does the same to `kept`, which has the newest game first.
fn press_and_follow(edit player: Player, edit kept: List<Snapshot>, key: Str) {
  before = copy player.app
  _ = player.press(key)
  after = player.app
  is_free_play = before.round is none
  if key == backspace and is_free_play and not kept.is_empty() {
    expect snapshot(after) == kept.remove(0) and after.motion is :paused
    expect (
      after.speed(),
      after.free_play.is_close_up,
      after.lens(),
      after.free_play.part,
      after.map() is none,
    )
      == (
        before.speed(),
        before.free_play.is_close_up,
        before.lens(),
        before.free_play.part,
        before.map() is none,
      )
    kept.push(snapshot(before))
  } else if key == backspace {
    expect after.notice is not none and snapshot(after) == snapshot(before)
    expect after.round == before.round and after.motion == before.motion
  } else if is_free_play
      and ("s[]wp012345678".contains(key) or (key == "d" and before.sandbox().generation() == 0)) {
    kept.insert(0, snapshot(before))
    kept.truncate(20)
  } else {
    // No other key may replace the game.
    expect after.sandbox().original.start == before.sandbox().original.start
    expect after.sandbox().original.rule == before.sandbox().original.rule
  }
}

type Step = set_up(u8) | play(u8) | bring_back | wait | resize(u8)
type Scatters = Int where 0 <= it <= 22

const set_up_keys = "s[]wdp0368{tab}"

const play_keys: List<Text> =
  " r.,><g-+fuvzmlcha9".char_list().map(c => "{c}") + [escape, right, shift_left]

test "whatever is pressed, the last 20 games that were replaced come back exactly, in turn" (
  scatters: Scatters,
  steps: [Step; 24],
) {
  set_time_limit(120s)
  var player = Player.new(42, 16), kept = List<Snapshot>()
  for _ in 0..scatters { press_and_follow(edit player, edit kept, "s") }
  for step in steps {
    match step {
      :set_up(choice) => {
        at = choice % set_up_keys.size
        press_and_follow(edit player, edit kept, set_up_keys[at..at + 1])
      }
      :play(choice) => press_and_follow(edit player, edit kept, play_keys[choice % play_keys.size])
      :bring_back => press_and_follow(edit player, edit kept, backspace)
      :wait => _ = player.wait(200ms)
      :resize(more) => player.session.resize((42 + more % 8, 16 + more % 3))
    }
  }

  _ = player.press(escape)
  last = snapshot(player.app)
  for _ in 0..=kept.size { press_and_follow(edit player, edit kept, backspace) }
  expect snapshot(player.app) == last
}
