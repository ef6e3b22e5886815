// Marks, the stops of Enter and the function keys, and the two ways out of a stop.
import exec { Exec, ScriptStep }
import tasks
import server/scenarios
import ../desk { Desk, Remark, form_labeled }
import ../keys {
  ctrl_d, ctrl_l, ctrl_q, ctrl_u, ctrl_y, ctrl_z, end, escape, f1, f12, f2, f8, insert, left,
  page_down, paste_end, paste_start,
}
import ../scene {
  ballet_page, brief_lock, not_sent, owned_page, read_page, refused, show_card, unlock, with_host,
}

test "Enter stops at a number that didn't fit, and the next card's keys are dropped"
    with scenarios {
  with_host([show_card(owned: "12")], window => {
    window.press("\t12500\rOdile\t3\r")
    expect Exec.stdin_of(0) == "" and window.line(0) == "Ballet" and window.red_fields() == ["1250"]
    expect window.is_stopped(refused) and window.pane.frame(0).cursor == (6, 1)

    for keys in [escape, "125\r"] { window.press(keys) }
    expect Exec.stdin_of(0) == owned_page("125")
  })
}

test "Enter stops at what isn't a number, and Ctrl-Y sends it once" with scenarios {
  text = each("1-2", "-", ".", "1..2")
  with_host([show_card(owned: "12")], window => {
    window.press("\t{text}\r")
    expect window.is_stopped("Not a number") and window.red_fields() == [text]
    expect window.bells() == 1

    window.press(escape)
    expect window.shows("READY") and window.red_fields() == []

    window.press("\r")
    expect window.is_stopped("Not a number") and Exec.stdin_of(0) == ""

    for _ in 0..2 {
      window.press(ctrl_y)
      expect Exec.stdin_of(0) == owned_page(text) and window.shows("LOCKED") and window.bells() == 2
    }
  })
}

test "a number or an emptied field is sent at once" with scenarios {
  (keys, sent) = each(("-.5", "-.5"), ("5.", "5."), ("007", "007"), (ctrl_u, ""))
  with_host([show_card(owned: "12")], window => {
    window.press("\t{keys}\r")
    expect Exec.stdin_of(0) == owned_page(sent)
  })
}

test "Enter stops at each marked field in turn, even one that's unchanged" with scenarios {
  with_host([show_card(owned: "12")], window => {
    window.press("{paste_start}Odette’s{paste_end}")
    expect window.line(0) == "Ballet" and window.red_fields() == [""]

    window.press("\t1,5\r")
    expect window.is_stopped(refused) and window.pane.frame(0).cursor == (7, 0)
    expect window.red_fields() == ["", "15"]

    for keys in [escape, "\r"] { window.press(keys) }
    expect window.is_stopped(refused) and window.pane.frame(0).cursor == (6, 1)
    expect window.red_fields() == ["15"] and Exec.stdin_of(0) == ""

    for keys in [escape, "\r"] { window.press(keys) }
    expect Exec.stdin_of(0) == owned_page("15")
  })
}

test "a held key that's refused marks its field, and Ctrl-Q works during the stop" with scenarios {
  with_host([show_card(owned: "12")] + brief_lock, window => {
    window.run_for(1s)
    window.press("\t1,5")
    expect window.line(1) == "Owned 12" and window.red_fields() == []

    window.run_for(1s)
    expect window.red_fields() == ["15"]

    window.press("\r")
    expect window.is_stopped(refused)

    window.press(ctrl_q)
    expect window.line(23) == " STOPPED | {not_sent}"

    window.press(ctrl_q)
    window.expect_hang_up()
    expect Exec.stdin_of(0) == ""
  })
}

test "a function key stops if a field is changed, and Esc goes back to send it" with scenarios {
  with_host([show_card(owned: "12")], window => {
    window.press("Odette{f8}")
    expect window.is_stopped("Changes will be lost")
      and window.bells() == 1
      and Exec.stdin_of(0) == ""
    expect window.pane.frame(0).cursor == (13, 0)

    for keys in [escape, "\r"] { window.press(keys) }
    expect Exec.stdin_of(0) == ballet_page("Odette")
  })
}

test "a function key's code is sent after Ctrl-Y, or at once on a fresh form" with scenarios {
  keys = each("Odette{f8}{ctrl_y}", f8)
  with_host([show_card(owned: "12")], window => {
    window.press(keys)
    expect Exec.stdin_of(0) == "\x018" and window.shows("LOCKED | Tab")
  })
}

test "typing that's abandoned at a function key's stop isn't sent for the next costume"
    with scenarios {
  steps = [show_card("Swan"), :read_until("\x018"), :sleep(1s), :stdout("\x1b= 'Ondine\x1bU")]
  with_host(steps, window => {
    window.press("{end} Lake\t12{f8}")
    expect window.line(0) == "Ballet Swan Lake" and window.is_stopped("Changes will be lost")

    window.press(ctrl_y)
    expect Exec.stdin_of(0) == "\x018"
    expect window.line(0) == "Ballet Swan" and window.line(1) == "Owned"

    window.run_for(2s)
    window.press("\r")
    expect window.line(0) == "Ballet Ondine" and Exec.stdin_of(0) == "\x018\x02\x03"
  })
}

test "Esc at a function key's stop keeps the text and the marks, and Ctrl-Y drops both"
    with scenarios {
  with_host([show_card(), :read_until("\x011"), unlock], window => {
    for keys in ["Giselle\t1x{f1}", escape] { window.press(keys) }
    expect window.line(0) == "Ballet Giselle" and window.red_fields() == ["1"]

    window.press("{f1}{ctrl_y}")
    expect window.line(0) == "Ballet" and window.line(1) == "Owned" and window.red_fields() == []

    window.press("7\r")
    expect Exec.stdin_of(0) == "\x011{owned_page("7")}"
  })
}

test "going on from a function key's stop puts back what was last sent, and keeps last entries"
    with scenarios {
  page = "\x02\x1f 'Odile\x1f!&12\x03"
  with_host([show_card("Swan"), read_page, unlock, :read_until("\x018"), unlock], window => {
    window.press("Odile\t12\r")
    window.press("\tX\t345{f8}{ctrl_y}")
    expect Exec.stdin_of(0) == page + "\x018"
    expect window.line(0) == "Ballet Odile" and window.line(1) == "Owned 12"
    expect window.pane.frame(0).cursor == (6, 1)

    window.press("9{ctrl_d}\r")
    expect Exec.stdin_of(0) == page + "\x018\x02\x03"
  })
}

test "a message and an unlock leave a stop, and a drawing ends it" with scenarios {
  remarks: List<ScriptStep> = [:sleep(1s), :stdout("\x1bM\"Hi\x1bU"), :sleep(1s)]
  with_host([show_card(owned: "12")] + remarks + [:stdout("\x1b=% x\x1bU")], window => {
    window.press("\t1-2\r")
    window.run_for(1s)
    expect window.is_stopped("Not a number") and window.line(22) == "Hi"

    window.run_for(1s)
    window.press(ctrl_y)
    expect window.shows("READY")

    window.press("\r")
    expect window.is_stopped("Not a number") and Exec.stdin_of(0) == ""
  })
}

test "Esc and Ctrl-Y are ignored outside a stop, even under lock" {
  var desk = Desk()
  desk.host_sends(form_labeled("A"))
  desk.press("鳥")
  desk.deliver_all()
  desk.host_sends(each("", "\x1bL", "\r"))
  before = copy desk.session.station

  desk.hear(each(escape, ctrl_y))
  desk.hear_nothing(1s)
  expect desk.session.station == before and desk.session.take_outbox() == ""
}

// Stops Enter or F1 on a form whose field holds its label, and returns what that key would send.
fn cause_stop(edit desk: Desk, is_enter: Bool) -> Text {
  desk.host_sends(form_labeled("A"))
  desk.press(if is_enter { "A鳥\r" } else { "A{f1}" })
  desk.deliver_all()
  expect desk.is_stopped()
  if is_enter { "\x02\x1f !A\x03" } else { "\x011" }
}

test "during a stop, a key rings the bell unless it's Ctrl-L or ignored, and changes nothing" {
  var desk = Desk()
  _ = cause_stop(edit desk, each(true, false))
  before = copy desk.session.station
  dropped = ["x", "鳥", "\r", "\t", ctrl_u, ctrl_z, ctrl_d, insert, f2, f12, left]
  silent = [ctrl_l, page_down, "\x1bx"]
  for key in dropped[..] + silent {
    desk.hear(key)
    expect desk.rings() == dropped.has(key)
    expect desk.session.station == before and desk.session.take_outbox() == ""
  }
}

type Interruption = card | ctrl_y | host(Remark) | deliver(u8) | show(u8) | wait

// The user types from the next card for as long as the window shows the stop, and both ways lag.
test "keys pressed during a stop go nowhere, and Ctrl-Y sends what was stopped, or nothing" (
  is_enter: Bool,
  interruptions: List<Interruption>,
) {
  var desk = Desk(), is_live = true, text = "A______"
  stopped = cause_stop(edit desk, is_enter)
  for interruption in interruptions + [:show(255), :deliver(255)] {
    match interruption {
      :card => if desk.is_stopped() { desk.press("x\t3\r") }
      :ctrl_y => desk.press(ctrl_y)
      :host(remark) => {
        desk.host_does(remark)
        if remark is :lock or remark.draws { is_live = false }
        if remark.empties_field { text = "_______" }
      }
      :deliver(count) => {
        goes_on = is_live and desk.line.first_items(count).contains(ctrl_y)
        desk.read_line(count)
        expect desk.session.take_outbox() == if goes_on { stopped } else { "" }
        if goes_on { is_live = false }
        if goes_on and not is_enter { text = "_______" }
      }
      :show(count) => desk.show(count)
      :wait => _ = tasks.sleep(1s)
    }

    desk.write_frame()
    expect (desk.session.station.keyboard is :stopped(_)) == is_live
    expect desk.form()[1..] == text
  }
}
