import ./desk { Desk, form_labeled }
import ./keys { backspace }

test "the end of a long read is heard, from the host and from the window" {
  var desk = Desk()
  desk.host_sends(form_labeled("A").repeat(1000) + form_labeled("B"))
  desk.press("x{backspace}".repeat(2100) + "b\r")
  desk.deliver_all()
  expect desk.form() == "Bb______" and desk.session.take_outbox() == "\x02\x1f !b\x03"
}

test "the bell rings once, for the host or for a key that's dropped" {
  var desk = Desk()
  desk.render()
  if each(true, false) { desk.session.hear_host("\x07\x07") } else { desk.hear("a") }

  expect desk.take_frame().count("\x07") == 1
  expect desk.take_frame() == ""
}

test "leaving waits for the keys and answers that are on their way, and uses none of them" {
  var desk = Desk()
  desk.host_sends(form_labeled("A"))
  desk.press("rm\r")
  desk.line.extend(desk.window.push(desk.session.begin_leaving((60, 3))))
  while not desk.session.has_left() { desk.read_line(1) }

  expect desk.line.is_empty() and desk.form() == "A_______" and desk.session.take_outbox() == ""
}
