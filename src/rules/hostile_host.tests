// Whatever the host sends, a message is only shown, and the window is only drawn on.
import exec { Exec, ScriptStep }
import extra/tui
import server/scenarios
import ../desk { Desk, form_labeled }
import ../keys { ctrl_l }
import ../scene { ballet_page, read_page, show_card, unlock, with_host }
import ../view

test "a message with control characters leaves what was typed, and the keyboard open"
    with scenarios {
  (text, shown) = each(("\x07Back up at 5", "?Back up at 5"), ("Back up\r\nat 5", "Back up??at 5"))
  with_host([show_card(), :sleep(1s), :stdout("\x1bM-{text}")], window => {
    window.press("Odette")
    window.run_for(1s)
    expect window.line(0) == "Ballet Odette" and window.line(22) == shown and window.shows("READY")

    window.press("\r")
    expect Exec.stdin_of(0) == ballet_page("Odette")
  })
}

test "a message with a character that the terminal lacks leaves what was typed alone" {
  var desk = Desk()
  desk.host_sends(form_labeled("A"))
  desk.press("wig")
  desk.deliver_all()
  message = each("It’s due", "It\tis due")
  desk.host_sends("\x1bM{Char(u8(message.size + 32))}{message}")
  desk.press("\r")
  desk.deliver_all()
  expect desk.form() == "Awig____" and desk.session.take_outbox() == "\x02\x1f !wig\x03"
}

test "a clear and an unlock inside a message are only shown, even a byte at a time" with scenarios {
  var steps: List<ScriptStep> = [show_card(), read_page]
  for byte in "\x1bM%a\x0cb\x1bU".bytes { steps += [:stdout("{Char(byte)}"), :sleep(100ms)] }
  with_host(steps + [:sleep(1s), unlock], window => {
    window.press("\r")
    window.run_for(1s)
    expect window.line(0) == "Ballet" and window.line(22) == "a?b?U" and window.shows("LOCKED")

    window.run_for(1s)
    window.press("Odette")
    expect window.line(0) == "Ballet Odette" and window.shows("READY")
  })
}

// Codes of the model's, whole and broken, and sequences that a modern window would act on.
table Fragment | bytes: Str {
  escape       | "\x1b"
  message      | "\x1bM*"
  field        | "\x1bT# "
  move         | "\x1b= "
  unlock       | "\x1bU"
  bell         | "\x07"
  clipboard    | "\x1b]52;c;ZXZpbA=="
  reset        | "\x1bc"
  text         | "[?1049l"
}

type Noise = fragment(Fragment) | byte(u8)

fn Noise.bytes(self) -> List<u8> {
  match self {
    :fragment(fragment) => copy fragment.bytes.bytes
    :byte(byte) => [byte]
  }
}

test "no byte within a message alters the form or the lock, and the next byte is obeyed" (
  noise: List<Noise>,
  chunk_size: u8,
) {
  var desk = Desk()
  desk.host_sends(form_labeled("A"))
  desk.press("wig")
  desk.deliver_all()

  // The keyboard is open, paused, locked or opening.
  desk.host_sends(each("", "\x1bL", "\r", "\r\x1bU"))
  before = copy desk.session.station

  text = copy noise.flat_map(piece => piece.bytes()).first_items(223)
  for chunk in concat(["\x1bM", [u8(text.size + 32)], text]).chunks(Int(chunk_size) + 1) {
    desk.session.hear_host(chunk)
    expect desk.session.station.form == before.form
    expect desk.session.station.keyboard == before.keyboard
  }

  expect desk.session.station.message
    == text.map(byte => if byte is 0..=0x1f | 0x7f..=0x9f { '?' } else { byte })

  desk.host_sends("\x0c")
  expect desk.form() == "        "
}

test "a code from the host may be split anywhere, whatever happens in between" {
  var desk = Desk()
  for byte in form_labeled("A").bytes {
    desk.session.hear_host([byte])
    desk.press(ctrl_l)
    desk.deliver_all()
  }

  desk.press("a")
  desk.deliver_all()
  expect desk.form() == "Aa______"
}

test "a host's mistake is explained in silence, until the next key" with scenarios {
  (mistake, notice) = each(
    ("\x1b=6 x", "The host drew off the screen"),
    ("\x1b=\"o\x1bT\" ", "The host made a field too wide for its row"),
    ("\x1b=  \x1bC", "The host put the cursor outside any field"),
  )

  with_host([show_card(), :sleep(500ms), :stdout("{mistake}\x1bU")], window => {
    window.press("Swan")
    window.run_for(1s)
    expect window.bells() == 0 and window.line(23).contains(notice)

    window.press("s")
    expect not window.shows(notice)

    window.press("\r")
    expect Exec.stdin_of(0) == ballet_page("Swans")
  })
}

test "whatever the host sends, the window is only drawn on, now and at the end" (
  noise: List<Noise>,
) {
  var desk = Desk()
  desk.render()
  for piece in noise {
    desk.session.hear_host(piece.bytes())
    output = desk.take_frame()
    expect tui.is_drawing_only(output.replace("\x07", "").replace("\x1b[6n", ""))

    last_screen = view.plain_text(desk.session.station)
    expect last_screen.chars.all(character => Int(character) is 10 | 0x20..=0x7e | 0xa0..=0xff)
  }
}
