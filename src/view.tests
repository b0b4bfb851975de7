// A Session runs the view with no terminal.
import ./turns

type Player { app: App, session: ui.Session }

fn Player.new(size: (Int, Int) = (80, 24)) -> Player {
  var player = Player { app: App.new(), session: ui.Session.new(size) }
  _ = player.screen()
  player
}

fn Player.screen(edit self) -> Text {
  @session.render((edit provider) => with ui.View = edit provider { show(edit @app) }).text()
}

fn Player.wait(edit self, time: Duration) -> Text {
  @session.advance(time)
  @screen()
}

test "the view holds still until the next flash" {
  var player = Player.new()
  first = player.screen()
  expect player.wait(149ms) == first
  expect player.wait(1ms) != first
  expect player.app.turntable.angle == turns.gap(12)
}

test "a late flash is still one step" {
  var player = Player.new()
  _ = player.wait(1s)
  expect player.app.turntable.angle == turns.gap(12)
}
