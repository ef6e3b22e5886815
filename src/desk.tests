// A session in a simulated window, for tests that choose just when each byte arrives.
import tasks
import extra/tui
import ./form { Extent }
import ./helpers { picture }
import ./keys { f1 }
import ./model { Model }
import ./session { Session }

// `line` has the bytes that the window has sent, and that the session hasn't read yet, and
// `unshown` has those that go the other way. `label` is the letter that `host_does` draws.
pub data Desk {
  session: Session,
  window: tui.Pane,
  line: List<u8> = [],
  unshown: List<u8> = [],
  label: u8 = 'A',
}

// The terminal has one row of this many columns.
pub fn Desk.new(seed: u64 = 0, columns: Extent = 8) -> Desk {
  small = Model { ..model.built_in(), rows: 1, columns }
  Desk { session: Session.new(small, tui.Modes {}, seed), window: tui.Pane.new(60, 3, 0) }
}

// Returns a desk whose keyboard is open, paused, locked or stopped, once for each.
pub fn desk_in_each_state() -> Desk {
  var desk = Desk()
  (typed, output) = each(("", ""), ("", "\x1bL"), ("", "\r"), ("1{f1}", ""))
  desk.host_sends(form_labeled("A"))
  desk.press(typed)
  desk.deliver_all()
  desk.host_sends(output)
  desk
}

// What the host does.

pub fn form_labeled(label: Str) -> Text { "\x0c{label}\x1bT' \x1bU" }

pub fn Desk.host_sends(edit self, bytes: [u8]) {
  @session.hear_host(bytes)
  @render()
}

// For generated tests. The two that begin with `next` move on to another label.
pub table Remark | draws: Bool | empties_field: Bool | unlocks: Bool {
  lock           | false       | false               | false
  unlock         | false       | false               | true
  message        | false       | false               | false
  unknown        | false       | false               | false
  same_label     | true        | false               | false
  same_form      | true        | true                | false
  next_label     | true        | true                | true
  next_form      | true        | true                | true
}

// The session hears the remark, and draws no frame.
pub fn Desk.host_does(edit self, remark: Remark) {
  if remark is :next_label | :next_form {
    @label = if @label == 'Z' { 'A' } else { @label + 1 }
  }

  label = "{Char(@label)}"
  @session.hear_host(match remark {
    :lock => "\x1bL"
    :unlock => "\x1bU"
    :message => "\x1bM\"\x1bU"
    :unknown => "\x1bZ"
    :same_label => "\r{label}"
    :same_form => "\x0c{label}\x1bT' "
    :next_label => "\r{label}       \x1bU"
    :next_form => form_labeled(label)
  })
}

// What the user does.

pub fn Desk.press(edit self, typed: [u8]) { @line.extend(typed) }

// The user reads the form's label off the window, and types that letter.
pub fn Desk.type_label(edit self) { @press(@window.frame(0).text().first_bytes(1).trim()) }

pub fn Desk.resize(edit self, columns: tui.Dimension, rows: tui.Dimension) {
  @window.resize(columns, rows)
  @session.repaint()
}

// From the window to the session.

// The session reads these bytes at once, ahead of any on the line, and draws no frame.
pub fn Desk.hear(edit self, bytes: [u8]) { @session.hear_window(bytes, Clock.monotonic()) }

// The session acts as if this long had passed in silence. The clock stays, and no frame is drawn.
pub fn Desk.hear_nothing(edit self, time: Duration = 0s) {
  @session.hear_nothing(Clock.monotonic() + time)
}

pub fn Desk.read_line(edit self, count: Size) {
  bytes = take_first(edit @line, count)
  @hear(bytes)
}

pub fn Desk.deliver(edit self, count: Size) {
  @read_line(count)
  @render()
}

pub fn Desk.deliver_all(edit self) { @deliver(@line.size) }

pub fn Desk.wait(edit self, time: Duration) {
  _ = tasks.sleep(time)
  @hear_nothing()
  @render()
}

// From the session to the window.

// Returns the next frame, which the window doesn't get.
pub fn Desk.take_frame(edit self, size: (Size, Size) = (60, 3)) -> Text {
  @session.render(size, Clock.monotonic())
}

pub fn Desk.write_frame(edit self) {
  frame = @take_frame((@window.columns, @window.rows))
  @unshown.extend(frame)
}

pub fn Desk.show(edit self, count: Size) {
  @line.extend(@window.push(take_first(edit @unshown, count)))
}

pub fn Desk.render(edit self) {
  @write_frame()
  @show(@unshown.size)
}

fn take_first(edit bytes: List<u8>, count: Size) -> List<u8> {
  rest = bytes.split_off(min(count, bytes.size))
  replace(edit bytes, rest)
}

// What a test looks at.

pub fn Desk.form(self) -> Text { picture(@session.station.form) }

// Whether the form has nothing but its own label, in its field too.
pub fn Desk.has_only_label(self) -> Bool {
  @form().bytes.all(cell => cell == @label or cell == '_')
}

pub fn Desk.shows(self, text: Str) -> Bool { @window.frame(0).text().contains(text) }

pub fn Desk.is_stopped(self) -> Bool { @shows("STOPPED") }

// Whether the next frame comes with a bell. The window doesn't get that frame.
pub fn Desk.rings(edit self) -> Bool { @take_frame().contains("\x07") }

pub fn Desk.time_to_deadline(self) -> Duration? {
  @session.deadline().map(time => time - Clock.monotonic())
}

// Tries the keys on a copy, and expects them to send nothing.
pub fn Desk.hangs_up_after(self, typed: Str) -> Bool {
  var trial = copy self
  trial.hear(concat([@line, typed]))
  expect trial.session.take_outbox() == ""
  trial.session.wants_to_hang_up
}
