// Keys that are pressed while the keyboard is locked never reach a different form.
import exec { Exec }
import tasks
import server/scenarios { wait }
import ../desk { Desk, Remark, form_labeled }
import ../keys { Keystroke, f1, f9, paste_end, paste_start }
import ../scene { ballet_page, brief_lock, show_card, with_host }

test "Enter that's waiting beside the next form sends no page for the old one" with scenarios {
  next_form = "\x0cWigs \x1bN# 40\x1bU"
  with_host([show_card(owned: "12"), :sleep(1s), :stdout(next_form)], window => {
    window.press("3")
    window.process.signal(:stop)
    wait(2s)
    window.process.type_text("\r")
    window.process.signal(:cont)
    window.run_for(100ms)
    expect window.shows("Wigs 40") and window.shows("dropped") and Exec.stdin_of(0) == ""
  })
}

test "a function key that the model lacks is held, and drops no other key" with scenarios {
  with_host([show_card()] + brief_lock, window => {
    window.press("Swan")
    window.run_for(500ms)
    window.press(" La{f9}ke")
    expect window.shows("LOCKED") and window.bells() == 0

    window.run_for(1s)
    expect window.bells() == 1 and window.red_fields() == []

    window.press("\r")
    expect Exec.stdin_of(0) == ballet_page("Swan Lake")
  })
}

test "keys that are still on their way when the next form is drawn don't reach it" {
  var desk = Desk()
  desk.host_sends(form_labeled("A"))
  desk.press("\r")
  desk.deliver_all()
  _ = desk.session.take_outbox()

  desk.press(each("a", "\r", f1, "{paste_start}a{paste_end}"))
  desk.deliver(each(0..3))
  desk.host_sends(form_labeled("B"))
  desk.press("b")
  desk.deliver_all()
  expect desk.form() == "Bb______" and desk.session.take_outbox() == ""
}

test "keys that are pressed while the next form trickles into the window don't reach it" {
  var desk = Desk()
  desk.host_sends(form_labeled("A"))
  desk.session.hear_host(form_labeled("B"))
  desk.write_frame()
  while not desk.unshown.is_empty() {
    if not desk.shows("B") { desk.press("a") }
    desk.show(1)
  }

  desk.press("b")
  desk.deliver_all()
  expect desk.form() == "Bb______"
}

type Step = type_label | send | lock | unlock | next_form | deliver(u8) | wait

test "however late keys arrive, a form gets only those that were pressed on it" (
  steps: List<Step>,
) {
  var desk = Desk()
  desk.host_sends(form_labeled("A"))
  for step in steps {
    match step {
      :type_label => desk.type_label()
      :send => desk.press("\r")
      :lock => desk.host_sends("\x1bL")
      :unlock => desk.host_sends("\x1bU")
      :next_form => {
        desk.host_does(:next_form)
        desk.render()
      }
      :deliver(count) => desk.deliver(count)
      :wait => desk.wait(1s)
    }

    expect desk.has_only_label()
  }
}

type Lag = caught_up | bytes(u8) | stalled

// A turn of the event loop, which may hear both the host and the window before its one frame.
// Meanwhile the window catches up a little, and the user presses keys.
data Round { remarks: List<Remark>, reading: Lag, showing: Lag, keys: List<FormKey>, is_slow: Bool }
type FormKey = Keystroke where it is :letter | :enter | :ctrl_l

table bytes_passed(lag: Lag) -> Size {
  :caught_up    => 1_000_000
  :bytes(count) => count
  :stalled      => 0
}

test "with lag both ways, only keys pressed on a form reach it or its page, and typing resumes" (
  rounds: List<Round>,
) {
  var desk = Desk()
  desk.host_sends(form_labeled("A"))
  for round in rounds {
    for remark in round.remarks { desk.host_does(remark) }
    desk.read_line(bytes_passed(round.reading))
    expect desk.has_only_label()
    expect desk.session.take_outbox().all(byte => byte == desk.label or not byte.is_letter())

    if round.is_slow { _ = tasks.sleep(1s) }
    desk.hear_nothing()
    desk.write_frame()
    desk.show(bytes_passed(round.showing))
    for key in round.keys {
      if key is :letter { desk.type_label() } else { desk.press(key.bytes) }
    }
  }

  desk.deliver_all()
  desk.host_sends(form_labeled("a"))
  desk.deliver_all()
  desk.type_label()
  desk.deliver_all()
  expect desk.form() == "aa______"
}
