// A Session runs the view with no terminal.
import ./drawings
import ./rings { Ring }
import ./strobe { Strobe }

fn render(edit session: ui.Session, edit turntable: Turntable) -> Text {
  session.render((edit provider) => with ui.View = edit provider { show(edit turntable) }).text()
}

test "the view holds still until the next flash" {
  var turntable = Turntable.new(Strobe {}, [Ring.new(drawings.built_in()[0], 12)])
  var session = ui.Session.new((80, 24))
  first = render(edit session, edit turntable)
  session.advance(149ms)
  expect render(edit session, edit turntable) == first
  session.advance(1ms)
  expect render(edit session, edit turntable).contains("Turned 1/12")
}
