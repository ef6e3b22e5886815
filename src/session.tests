import extra/tui
import ./desk { Desk, form_labeled }
import ./keys { backspace, ctrl_l, f12, f3 }

test "a form is filled in and sent" {
  var desk = Desk()
  desk.host_sends(form_labeled("A"))
  desk.press("wig\r")
  desk.deliver_all()
  expect desk.session.take_outbox() == "\x02\x1f !wig\x03" and desk.session.take_outbox() == ""
  expect desk.shows("LOCKED")
}

test "Tab follows the host's order, and Send follows the screen's" {
  var desk = Desk()
  desk.host_sends("\x0c\x1bT\"!\x1b= \"\x1bT\"\"\x1b= $\x1bT\" \x1bU")
  desk.press("a\tb\r")
  desk.deliver_all()
  expect desk.form() == "b___a_  "
  expect desk.session.take_outbox() == "\x02\x1f  b\x1f $a\x03"
}

test "a function key sends its code, if the model has one" {
  var desk = Desk()
  desk.host_sends(form_labeled("A"))
  desk.press(f12)
  desk.deliver_all()
  expect desk.shows("no such key")
  desk.press(f3)
  desk.deliver_all()
  expect desk.session.take_outbox() == "\x013"
}

test "Ctrl-L mends a window that something else has written on" {
  var desk = Desk()
  desk.host_sends(form_labeled("A"))
  _ = desk.window.push("\x1b[Hjunk")
  desk.press(ctrl_l)
  desk.deliver_all()
  expect desk.window.frame(0).text().lines()[0].trim_end() == "A"
}

test "a message with a character that the terminal lacks leaves what was typed alone" {
  var desk = Desk()
  desk.host_sends(form_labeled("A"))
  desk.press("wig")
  desk.deliver_all()
  message = each("It’s due", "It\tis due")
  desk.host_sends("\x1bM{Char(u8(message.size + 32))}{message}")
  desk.press("\r")
  desk.deliver_all()
  expect desk.form() == "Awig____" and desk.session.take_outbox() == "\x02\x1f !wig\x03"
}

test "a code from the host may be split anywhere, whatever happens in between" {
  var desk = Desk()
  for byte in form_labeled("A").bytes {
    desk.session.hear_host([byte])
    desk.press(ctrl_l)
    desk.deliver_all()
  }

  desk.press("a")
  desk.deliver_all()
  expect desk.form() == "Aa______"
}

test "the end of a long read is heard, from the host and from the window" {
  var desk = Desk()
  desk.host_sends(form_labeled("A").repeat(1000) + form_labeled("B"))
  desk.press("x{backspace}".repeat(2100) + "b\r")
  desk.deliver_all()
  expect desk.form() == "Bb______" and desk.session.take_outbox() == "\x02\x1f !b\x03"
}

// Codes of the model's, whole and broken, and sequences that a modern window would act on.
table Fragment | bytes: Str {
  escape       | "\x1b"
  message      | "\x1bM*"
  field        | "\x1bT# "
  move         | "\x1b= "
  unlock       | "\x1bU"
  bell         | "\x07"
  clipboard    | "\x1b]52;c;ZXZpbA=="
  reset        | "\x1bc"
  text         | "[?1049l"
}

type Noise = fragment(Fragment) | byte(u8)

fn Noise.bytes(self) -> List<u8> {
  match self {
    :fragment(fragment) => copy fragment.bytes.bytes
    :byte(byte) => [byte]
  }
}

test "no byte within a message alters the form or the lock, and the next byte is obeyed" (
  noise: List<Noise>,
  chunk_size: u8,
) {
  var desk = Desk()
  desk.host_sends(form_labeled("A"))
  desk.press("wig")
  desk.deliver_all()

  // The keyboard is open, paused, locked or opening.
  desk.host_sends(each("", "\x1bL", "\r", "\r\x1bU"))
  before = copy desk.session.station

  text = copy noise.flat_map(piece => piece.bytes()).first_items(223)
  for chunk in concat(["\x1bM", [u8(text.size + 32)], text]).chunks(Int(chunk_size) + 1) {
    desk.session.hear_host(chunk)
    expect desk.session.station.form == before.form
    expect desk.session.station.keyboard == before.keyboard
  }

  expect desk.session.station.message
    == text.map(byte => if byte is 0..=0x1f | 0x7f..=0x9f { '?' } else { byte })

  desk.host_sends("\x0c")
  expect desk.form() == "        "
}

test "whatever the host sends, the window is only drawn on, now and at the end" (
  noise: List<Noise>,
) {
  var desk = Desk()
  desk.render()
  for piece in noise {
    desk.session.hear_host(piece.bytes())
    output = desk.take_frame()
    expect tui.is_drawing_only(output.replace("\x07", "").replace("\x1b[6n", ""))

    last_screen = view.plain_text(desk.session.station)
    expect last_screen.chars.all(character => Int(character) is 10 | 0x20..=0x7e | 0xa0..=0xff)
  }
}

test "the bell rings once, for the host or for a key that's dropped" {
  var desk = Desk()
  desk.render()
  if each(true, false) { desk.session.hear_host("\x07\x07") } else { desk.hear("a") }

  expect desk.take_frame().count("\x07") == 1
  expect desk.take_frame() == ""
}

test "leaving waits for the keys and answers that are on their way, and uses none of them" {
  var desk = Desk()
  desk.host_sends(form_labeled("A"))
  desk.press("rm\r")
  desk.line.extend(desk.window.push(desk.session.begin_leaving((60, 3))))
  while not desk.session.has_left() { desk.read_line(1) }

  expect desk.line.is_empty() and desk.form() == "A_______" and desk.session.take_outbox() == ""
}
