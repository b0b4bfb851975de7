// When the table flashes: at each beat and at n, but never so that the terminal misses a view.
//
// term_ui only holds its timers up for half a second of a draw. After that it runs them, and sends
// just the last of the frames that they make.
import colors
import screen_io { ScreenIo }
import extra/term_ui as ui
import ./app { App }
import ./turns { whole_turn }

// How far the latest timed flash's view has got.
//
// A view is stuck if the terminal is still taking it, or taking a frame that's ahead of it. One
// that changes nothing on the screen isn't drawn, so it stays unsent until something else is.
pub type Delivery = sent | unsent | stuck

// A beat is one flash even if it comes late, so a slow terminal can't spoil the illusion. The timer
// is dropped while a view is stuck, and so it starts on a whole interval afterward.
pub fn keep_beat(edit app: App, delivery: Delivery) {
  // This keeps the proof quick that q loses no drawing, since keys are read after the timer.
  claim app.cast == old app.cast and app.visit == old app.visit

  is_playing = not app.is_paused and app.visit is none and delivery is not :stuck
  if is_playing and ui.every("flash", app.turntable.strobe.interval()) {
    app.flash()

    // A step of whole turns leaves the table as it was, so there's no new view to wait for.
    if app.turntable.strobe.step() % whole_turn != 0 { Backlog.add_view() }
  }
}

// What n does. If a timed flash's view is still to be shown, that's the one flash that it asks for.
pub fn pause_after_one_flash(edit app: App, delivery: Delivery, is_table_showing: Bool) {
  is_view_coming = match delivery {
    :sent => false
    :stuck => true
    // A hidden table's flashes draw nothing, so their views stay unsent however long n waits.
    :unsent => is_table_showing
  }

  app.pause()
  if not is_view_coming { app.flash() }
}

pub port Backlog {
  add_view()
  begin_draw() -> Int  // how many views there have been, for `end_draw`
  end_draw(views: Int)
  delivery() -> Delivery
}

pub shared type Tally { views: Int = 0, sent_views: Int = 0, is_drawing: Bool = false }

pub fn Tally.new() -> Tally { Tally {} }

pub Tally is Backlog {
  fn add_view(edit self) { @views += 1 }

  fn begin_draw(edit self) -> Int {
    @is_drawing = true
    @views
  }

  fn end_draw(edit self, views: Int) { (@sent_views, @is_drawing) = (views, false) }

  fn delivery(self) -> Delivery {
    if @sent_views == @views { return :sent }
    if @is_drawing { :stuck } else { :unsent }
  }
}

// Passes everything on to the screen that's around it, and tells the backlog about each draw.
pub data WatchedScreen {}

pub WatchedScreen is ScreenIo {
  fn draw(self, text: Str) -> ScreenIo.draw {
    views = Backlog.begin_draw()
    outcome = ScreenIo.draw(text)
    Backlog.end_draw(views)
    outcome
  }

  fn size(self) -> (Int, Int) { ScreenIo.size() }
  fn palette(self) -> colors.ColorSupport { ScreenIo.palette() }
  fn is_full_screen(self) -> Bool { ScreenIo.is_full_screen() }
  fn hold(self) { ScreenIo.hold() }
  fn release(self) { ScreenIo.release() }
  fn write(self, text: Str) { ScreenIo.write(text) }
  fn read(self, max_bytes: Size) -> ScreenIo.read { ScreenIo.read(max_bytes) }
  fn wait_for_resize(self) -> ScreenIo.wait_for_resize { ScreenIo.wait_for_resize() }
  fn suspend(self) -> ScreenIo.suspend { ScreenIo.suspend() }
}
