// A form is edited locally, and the host gets only a page or a function key's code.
import exec { Exec }
import server/scenarios
import ../desk { Desk, form_labeled }
import ../keys { ctrl_z, f12, f3, insert, right }
import ../main { with_machine }
import ../scene { Window, owned_page, read_page, show_card, unlock, with_host }

test "a form is edited locally, and the host gets one page" with scenarios {
  with_machine([show_card(owned: "12"), read_page, :sleep(1s)], 0, () => {
    var window = Window.open("stock --all")
    window.press("\t3")
    expect window.line(1) == "Owned 3" and Exec.stdin_of(0) == ""

    window.press("\r9\r")
    expect window.shows("LOCKED") and Exec.stdin_of(0) == owned_page("3")
    expect window.process.wait_for_exit(5s) == 0
    expect Exec.calls == [["stock", "--all"]]
  })
}

test "a form is filled in and sent" {
  var desk = Desk()
  desk.host_sends(form_labeled("A"))
  desk.press("wig\r")
  desk.deliver_all()
  expect desk.session.take_outbox() == "\x02\x1f !wig\x03" and desk.session.take_outbox() == ""
  expect desk.shows("LOCKED")
}

test "Tab follows the host's order, and Send follows the screen's" {
  var desk = Desk()
  desk.host_sends("\x0c\x1bT\"!\x1b= \"\x1bT\"\"\x1b= $\x1bT\" \x1bU")
  desk.press("a\tb\r")
  desk.deliver_all()
  expect desk.form() == "b___a_  "
  expect desk.session.take_outbox() == "\x02\x1f  b\x1f $a\x03"
}

test "typing in a number's first cell replaces it, unless it's inserted" with scenarios {
  (owned, keys, sent) =
    each(("12", "9", "9"), ("  12", "9", "9"), ("12", "{right}9", "19"), ("12", "{insert}9", "912"))

  with_host([show_card("", owned)], window => {
    window.press("\t{keys}\r")
    expect Exec.stdin_of(0) == owned_page(sent)
  })
}

test "Ctrl-Z puts back what the host wrote, or was last sent" with scenarios {
  with_host([show_card(owned: "n/a"), read_page, unlock, read_page, unlock], window => {
    window.press("\t1,5{ctrl_z}")
    expect window.line(1) == "Owned n/a" and window.red_fields() == []

    window.press("\r")
    expect Exec.stdin_of(0) == "\x02\x03"

    window.press("7\r")
    expect Exec.stdin_of(0) == "\x02\x03{owned_page("7")}"

    window.press("8")
    expect window.line(1) == "Owned 78"

    window.press(ctrl_z)
    expect window.line(1) == "Owned 7"
  })
}

test "a form with no fields refuses typing, and is sent as an empty page" with scenarios {
  with_host([:stdout("\x0cClosed\x1bU")], window => {
    window.press("a")
    expect window.bells() == 1 and window.line(23).contains("This form has no fields")
    expect window.line(0) == "Closed"

    window.press("\r")
    expect Exec.stdin_of(0) == "\x02\x03"
  })
}

test "a page of full rows reaches the host whole" with scenarios {
  rows = List.filled_by(22, row => "{Char(u8(row + 32))}")
  fields = rows.map(row => "\x1b={row} \x1bTp ").join("")
  with_machine([:stdout("{fields}\x1bU"), read_page, :sleep(1s)], 0, () => {
    var window = Window.open("stock")
    window.press("{"x".repeat(80)}\t".repeat(22) + "\r")
    expect Exec.stdin_of(0) == "\x02{rows.map(row => "\x1f{row} {"x".repeat(80)}").join("")}\x03"
  })
}

test "a function key sends its code, if the model has one" {
  var desk = Desk()
  desk.host_sends(form_labeled("A"))
  desk.press(f12)
  desk.deliver_all()
  expect desk.shows("no such key")
  desk.press(f3)
  desk.deliver_all()
  expect desk.session.take_outbox() == "\x013"
}
