// After an unlock, the window is asked to confirm the form, and only its answer opens the keyboard.
import tasks
import extra/tui
import server/scenarios { start_command, wait }
import ../desk { Desk, form_labeled }
import ../keys { ctrl_l, ctrl_q, escape, paste_end, paste_start }
import ../main { with_machine }
import ../scene { Window, show_card, with_host }

test "asking the window leaves its cursor where typing goes" {
  var desk = Desk()
  desk.host_sends(form_labeled("A"))
  expect desk.window.frame(0).cursor == (1, 0)
}

test "the answer for one form doesn't open the next, even with no frame between them" {
  var desk = Desk()
  desk.host_sends(form_labeled("A"))
  desk.press("a\r")
  desk.session.hear_host(form_labeled("B"))
  desk.deliver_all()
  desk.press("b")
  desk.deliver_all()
  expect desk.form() == "Bb______" and desk.session.take_outbox() == ""
}

test "the answer to an earlier run doesn't let late keys into this run's form" with scenarios {
  with_machine([show_card(owned: "12"), :sleep(1h)], 0, () => {
    var pane = tui.Pane.new(80, 24, 0)
    earlier = start_command("stock", has_terminal: true)
    wait(100ms)
    late_answer = pane.push(earlier.terminal_output())
    earlier.type_text(ctrl_q)
    expect earlier.wait_for_exit(5s) == 0

    var window = Window { process: start_command("stock", has_terminal: true), pane }
    wait(100ms)
    window.process.type_text("{late_answer}99")
    window.run_for(100ms)
    window.press("3")
    expect window.line(0) == "Ballet 3"
  })
}

// A window of 60 by 3 has only 120 positions to ask about.
test "however many forms go by before it arrives, an old answer doesn't open the latest" {
  var desk = Desk()
  desk.host_sends(form_labeled("A"))
  (locks, repaints) = each((false, false), (true, false), (false, true))
  for _ in 0..each(59, 60, 61, 119, 120, 121, 240) {
    desk.type_label()
    if locks { desk.host_sends("\x1bL") }
    if repaints { desk.session.repaint() }
    desk.host_sends(form_labeled("A"))
  }

  desk.type_label()
  desk.host_sends(form_labeled("B"))
  desk.deliver_all()
  expect desk.form() == "B_______"

  desk.deliver_all()
  desk.press("b")
  desk.deliver_all()
  expect desk.form() == "Bb______"
}

// Every request asks about the far corner, and then about positions of its own.
test "halves of two old answers don't pass for a new one" {
  var desk = Desk()
  for _ in 0..each(117..122) {
    desk.host_sends(form_labeled("A"))
    desk.deliver_all()
  }

  desk.press("\x1b[3;60R\x1b[3;60Ra")
  desk.host_sends(form_labeled("B"))
  desk.press("b")
  desk.deliver_all()
  expect desk.form() == "Bb______"
}

test "an answer that a shrinking window has moved to its edge doesn't open the next form" {
  var desk = Desk()
  for _ in 0..58 {
    desk.host_sends(form_labeled("A"))
    desk.deliver_all()
  }

  desk.session.hear_host(form_labeled("A"))
  desk.write_frame()
  desk.resize(20, 3)
  desk.show(desk.unshown.size)
  desk.press("a")
  desk.host_sends(form_labeled("B"))
  desk.press("b")
  desk.deliver_all()
  expect desk.form() == "Bb______"
}

test "in a tiny window, the answer to an earlier try doesn't open the next form" {
  var desk = Desk()
  desk.resize(2, 3)
  desk.host_sends(form_labeled("A"))
  for patience in [1s, 2s, 4s] { desk.wait(patience) }
  desk.press("a")
  desk.host_sends(form_labeled("B"))
  desk.wait(8s)
  desk.press("b")
  desk.deliver_all()
  expect desk.form() == "Bb______"
}

// The windows are small, so that a few requests use up their positions.
type Side = Int where 1 <= it <= 4
type Past = next_form | retry | resize(Side, Side) | show | lose(u8) | new_run

test "whatever was asked before, only the answer to the latest request opens the keyboard" (
  history: List<Past>,
  columns: Side,
  rows: Side,
) {
  var desk = Desk()
  desk.resize(columns, rows)
  for at, past in history {
    match past {
      :next_form => desk.session.hear_host(form_labeled("A"))
      :retry => _ = tasks.sleep(1h)
      :resize(new_columns, new_rows) => desk.resize(new_columns, new_rows)
      :show => desk.show(desk.unshown.size)
      :lose(count) => desk.line.truncate(max(desk.line.size - count, 0))
      :new_run => desk.session = Desk(u64(at + 1)).session
    }

    desk.write_frame()
  }

  // The window answers all of those, but it hasn't seen this form yet.
  desk.show(desk.unshown.size)
  desk.session.hear_host(form_labeled("B"))
  desk.write_frame()
  desk.read_line(desk.line.size)
  expect desk.session.station.keyboard is :opening(_)

  desk.wait(1000h)
  desk.deliver_all()
  can_answer = desk.window.columns * (desk.window.rows - 1) >= 2
  expect (desk.session.station.keyboard is :open) == can_answer
}

test "with nothing else happening, a lost answer is asked for again, and Esc times out"
    with scenarios {
  with_host([:sleep(1s), show_card(owned: "12")], window => {
    if each(true, false) {
      window.press(paste_start)
      window.run_for(1200ms)
      window.press(paste_end)
    } else {
      wait(1200ms)
      _ = window.catch_up()
    }

    window.run_for(1s)
    for key in ["3", escape, "4"] { window.press(key) }
    expect window.shows("Ballet 34")
  })
}

test "an answer that's lost in a paste is asked for again" {
  var desk = Desk()
  desk.press("{paste_start}a")
  desk.host_sends(form_labeled("A"))
  desk.press("a{paste_end}a")
  desk.deliver_all()
  expect desk.time_to_deadline() == 1s

  desk.wait(1s)
  desk.press("b")
  desk.deliver_all()
  expect desk.form() == "Ab______" and desk.time_to_deadline() is none
}

test "the keyboard opens even if the answers for very many forms are lost" {
  var desk = Desk()
  for _ in 0..200 { desk.host_sends(form_labeled("A")) }
  desk.line.clear()
  desk.wait(1s)
  desk.deliver_all()
  desk.deliver_all()
  expect desk.session.station.keyboard is :open
}

test "a window that doesn't answer is asked less and less often, and at once after Ctrl-L" {
  var desk = Desk()
  desk.host_sends(form_labeled("A"))
  for patience in [1s, 2s, 4s] {
    desk.line.clear()
    expect desk.time_to_deadline() == patience
    desk.wait(patience / 2)
    expect desk.line.is_empty()
    desk.wait(patience / 2)
    expect not desk.line.is_empty()
  }

  desk.line.clear()
  desk.press(ctrl_l)
  desk.deliver_all()
  expect not desk.line.is_empty() and desk.time_to_deadline() == 1s

  desk.host_sends("\x1bL")
  expect desk.time_to_deadline() is none
}

test "a window that's resized before it answers is asked about its new size" {
  var desk = Desk()
  desk.session.hear_host(form_labeled("A"))
  frame = desk.take_frame(each((80, 24), (60, 1)))
  desk.unshown.extend(frame)
  desk.session.repaint()
  desk.render()
  desk.deliver_all()
  expect desk.session.station.keyboard is :open
}

test "the answer to a retry isn't typed as text if it arrives in pieces" {
  var desk = Desk()
  desk.host_sends(form_labeled("A"))
  desk.wait(1s)
  desk.deliver(each(0..=desk.line.size))
  desk.wait(1s)
  desk.deliver_all()
  expect desk.form() == "A_______"
}

test "the keyboard opens even if every answer takes three seconds" {
  var desk = Desk(), in_flight = List<Size>()
  desk.host_sends(form_labeled("A"))
  for _ in 0..8 {
    in_flight.push(desk.line.size - in_flight.sum())
    desk.wait(1s)
    if in_flight.size == 3 { desk.deliver(in_flight.remove(0)) }
  }

  expect desk.session.station.keyboard is :open
}
