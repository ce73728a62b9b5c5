// A Session runs the view with no terminal.
import extra/tui { Frame }
import ./grid { Grid }
import ./rule { life }

type Player { app: App, session: ui.Session }

fn Player.new(columns: Int = 80, rows: Int = 24) -> Player {
  Player { app: App.new(1, room_in(columns, rows)), session: ui.Session.new((columns, rows)) }
}

fn Player.frame(edit self) -> Frame {
  @session.render((edit provider) => with ui.View = edit provider { show(edit @app) })
}

fn Player.grid(self) -> Grid { @app.history.now.value }

// Returns the text on the screen after these keys.
fn Player.press(edit self, keys: Str) -> Text {
  @session.send_keys(keys, uses_alt: false)
  @frame().text()
}

// Lets the time pass in small steps, as the event loop would.
fn Player.wait(edit self, time: Duration) -> Text {
  for _ in 0..time.ms() / 25 {
    @session.advance(25ms)
    _ = @frame()
  }

  @frame().text()
}

test "Space runs and pauses, at the chosen speed" {
  var player = Player.new()
  start = player.grid()
  _ = player.press(" ")
  _ = player.wait(1s)
  _ = player.press(" ")
  _ = player.wait(1s)
  expect player.grid() == start.after(life, 10)
  _ = player.press("+++++ ")
  _ = player.wait(1s)
  expect player.grid() == start.after(life, 50)
}

test "r runs backward, and stops at the start" {
  var player = Player.new()
  start = player.grid()
  expect player.press(">>r").contains("generation 20 ")
  expect player.wait(500ms).contains("generation 15 ") and player.grid() == start.after(life, 15)
  screen = player.wait(2s)
  expect screen.contains("generation 0 ") and screen.contains("paused") and player.grid() == start
}

test "steps and jumps move along the timeline" {
  var player = Player.new()
  expect player.press(">>>..,<").contains("generation 21 ")
  expect player.press("g").contains("0 ●──")
  expect player.press(",<").contains("generation 0 ")
  expect player.press(">>>..").contains("━━● 32")
}

test "s scatters new cells, on a grid that fits the window" {
  var player = Player.new()
  first = player.grid()
  expect player.press("").contains("{first.population()} alive")
  _ = player.press("s")
  expect player.grid() != first

  player.session.resize((100, 30))
  _ = player.press("s")
  expect (player.grid().width, player.grid().height) == room_in(100, 30)
}

test "a screen of any size can be drawn" (columns: u8, rows: u8) {
  var player = Player.new()
  player.session.resize((Int(columns), Int(rows)))
  _ = player.frame()
}
