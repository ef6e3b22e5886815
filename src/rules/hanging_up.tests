// When Ctrl-Q warns, and when it hangs up. test/hang_ups.py has what that does to real processes.
import exec { Exec, ScriptStep }
import server/scenarios
import ../desk { Desk, Remark, form_labeled }
import ../keys { Keystroke, backspace, ctrl_q, ctrl_y, f1 }
import ../scene { ballet_page, not_answered, not_sent, read_page, show_card, unlock, with_host }

test "Ctrl-Q hangs up on the host" with scenarios {
  with_host([], window => {
    window.press(ctrl_q)
    window.expect_hang_up()
  })
}

test "Ctrl-Q hangs up even under lock, and nothing after it is sent" {
  var desk = Desk()
  desk.host_sends(each("", form_labeled("A")))
  desk.press("{ctrl_q}\r")
  desk.deliver_all()
  expect desk.session.wants_to_hang_up and desk.session.take_outbox() == ""
}

test "with nothing to lose, one Ctrl-Q hangs up" with scenarios {
  (first_step, keys) = each(
    (ScriptStep.stdout("\x0cBallet \x1bT* "), ""),
    (show_card(), "x{backspace}"),
    (show_card(), f1),
    (show_card(), "x{f1}{ctrl_y}"),
  )

  with_host([first_step], window => {
    window.press(keys)
    window.press(ctrl_q)
    window.expect_hang_up()
  })
}

test "Ctrl-Q just after Enter warns, and the warning goes when the host answers" with scenarios {
  with_host([show_card(), read_page, :sleep(500ms), :stdout("\x1bM%Saved\x1bU")], window => {
    window.press("Odette\r{ctrl_q}")
    expect Exec.stdin_of(0) == ballet_page("Odette") and Exec.signals == []
    expect window.bells() == 1 and window.line(23) == " LOCKED | {not_answered}"

    window.run_for(5s)
    expect window.shows("Saved") and not window.shows("again") and Exec.signals == []

    window.press(ctrl_q)
    window.expect_hang_up()
  })
}

test "a second Ctrl-Q hangs up on a host that draws and never answers" with scenarios {
  with_host([show_card(), read_page, :sleep(1s), :stdout("Wait")], window => {
    window.press("Odette\r")
    window.press(ctrl_q)
    window.run_for(1s)
    expect window.shows("Wait") and window.shows(not_answered) and Exec.signals == []

    window.press(ctrl_q)
    window.expect_hang_up()
  })
}

test "Ctrl-Q warns of a changed field, and typing withdraws the warning" with scenarios {
  with_host([show_card()], window => {
    window.press("Odet{ctrl_q}")
    expect window.line(23) == " READY | 1 changed | {not_sent}"

    window.press("te")
    expect not window.shows("again")

    window.press(ctrl_q)
    expect window.shows(not_sent) and window.bells() == 2 and Exec.stdin_of(0) == ""

    window.press("\r")
    expect Exec.stdin_of(0) == ballet_page("Odette") and Exec.signals == []
  })
}

test "a function key's stop leaves a change unsent, so Ctrl-Q warns of it" with scenarios {
  with_host([show_card()], window => {
    window.press("x{f1}{ctrl_q}")
    expect window.shows(not_sent) and Exec.signals == []
  })
}

test "a warning doesn't drop the keys that are being held" with scenarios {
  with_host([show_card(), :sleep(1s), :stdout("\x1bL"), :sleep(1s), unlock], window => {
    window.press("Ode")
    window.run_for(1s)
    window.press("tte{ctrl_q}")
    expect window.line(0) == "Ballet Ode" and window.shows(not_sent)

    window.run_for(1s)
    expect window.line(0) == "Ballet Odette" and window.shows(not_sent)

    window.press("\r")
    expect Exec.stdin_of(0) == ballet_page("Odette") and Exec.signals == []
  })
}

type Happening = key(Keystroke) | host(Remark) | lose_answers | wait

// The test works out what there is to lose from the form and from what has crossed the line.
test "one Ctrl-Q hangs up just if there's nothing to lose, and two in a row always do" (
  happenings: List<Happening>,
) {
  var desk = Desk(), known = "_______", is_unanswered = false, was_ctrl_q = false
  desk.host_sends(form_labeled("A"))
  desk.press(each("", "a", "a\r", "a{f1}", "鳥\r"))
  for happening in [Happening.key(:ignored)] + happenings {
    match happening {
      :key(key) => {
        // What this would do was tried below, and there'd be nothing left to test.
        if key is :ctrl_q and desk.hangs_up_after(ctrl_q) { continue }

        is_stopped = desk.is_stopped()
        desk.press(key.bytes)
        desk.deliver_all()
        if key is :escape { desk.wait(100ms) }

        is_ignored = key is :ignored or (key is :escape | :ctrl_y and not is_stopped)
        if not is_ignored { was_ctrl_q = key is :ctrl_q }
      }
      :host(remark) => {
        desk.host_does(remark)
        desk.render()
        if remark.unlocks { is_unanswered = false }
        if remark.empties_field { known = "_______" }
      }
      :lose_answers => desk.line.clear()
      :wait => desk.wait(1s)
    }

    if desk.session.take_outbox().starts_with("\x02") {
      (known, is_unanswered) = (desk.form()[1..], true)
    }

    is_unsent = desk.form()[1..] != known
    expect not desk.session.wants_to_hang_up and desk.hangs_up_after("{ctrl_q}{ctrl_q}")
    expect desk.hangs_up_after(ctrl_q) == (was_ctrl_q or not (is_unanswered or is_unsent))

    expect desk.shows("Not answered yet. Ctrl-Q again") == (was_ctrl_q and is_unanswered)
    expect desk.shows("Not sent. Ctrl-Q again") == (was_ctrl_q and is_unsent)
  }
}

test "a signal never asks" with scenarios {
  with_host([show_card()], window => {
    window.press(each("Odette", "Odette\r"))
    window.process.signal(each(:term, :hup))
    window.run_for(100ms)
    expect Exec.signals.first() == :hup and window.bells() == 0
  })
}
