import extra/tui
import ./desk { Desk, Remark, desk_in_each_state, form_labeled }
import ./keys { backspace, ctrl_l, ctrl_q, escape, f12, f3, left, paste_end, paste_start }

test "a form is filled in and sent" {
  var desk = Desk()
  desk.host_sends(form_labeled("A"))
  desk.press("wig\r")
  desk.deliver_all()
  expect desk.session.take_outbox() == "\x02\x1f !wig\x03" and desk.session.take_outbox() == ""
  expect desk.shows("LOCKED")
}

test "Tab follows the host's order, and Send follows the screen's" {
  var desk = Desk()
  desk.host_sends("\x0c\x1bT\"!\x1b= \"\x1bT\"\"\x1b= $\x1bT\" \x1bU")
  desk.press("a\tb\r")
  desk.deliver_all()
  expect desk.form() == "b___a_  "
  expect desk.session.take_outbox() == "\x02\x1f  b\x1f $a\x03"
}

test "a function key sends its code, if the model has one" {
  var desk = Desk()
  desk.host_sends(form_labeled("A"))
  desk.press(f12)
  desk.deliver_all()
  expect desk.shows("no such key")
  desk.press(f3)
  desk.deliver_all()
  expect desk.session.take_outbox() == "\x013"
}

test "Ctrl-L mends a window that something else has written on" {
  var desk = Desk()
  desk.host_sends(form_labeled("A"))
  _ = desk.window.push("\x1b[Hjunk")
  desk.press(ctrl_l)
  desk.deliver_all()
  expect desk.window.frame(0).text().lines()[0].trim_end() == "A"
}

test "a message with a character that the terminal lacks leaves what was typed alone" {
  var desk = Desk()
  desk.host_sends(form_labeled("A"))
  desk.press("wig")
  desk.deliver_all()
  message = each("It’s due", "It\tis due")
  desk.host_sends("\x1bM{Char(u8(message.size + 32))}{message}")
  desk.press("\r")
  desk.deliver_all()
  expect desk.form() == "Awig____" and desk.session.take_outbox() == "\x02\x1f !wig\x03"
}

test "a code from the host may be split anywhere, whatever happens in between" {
  var desk = Desk()
  for byte in form_labeled("A").bytes {
    desk.session.hear_host([byte])
    desk.press(ctrl_l)
    desk.deliver_all()
  }

  desk.press("a")
  desk.deliver_all()
  expect desk.form() == "Aa______"
}

test "a key whose bytes arrive apart isn't typed as text" {
  var desk = Desk()
  desk.host_sends(form_labeled("A"))
  desk.press("ab\x1b[")
  desk.deliver_all()
  desk.wait(10ms)
  desk.press("Dc")
  desk.deliver_all()
  expect desk.form() == "Aac_____"
}

test "a character whose bytes arrive apart is sent as one Latin-1 byte" {
  var desk = Desk()
  desk.host_sends(form_labeled("A"))
  desk.press(concat(["Caf", [0xc3]]))
  desk.deliver_all()
  desk.wait(each(0s, 200ms))
  desk.press([0xa9, '\r'])
  desk.deliver_all()
  expect desk.session.take_outbox() == concat(["\x02\x1f !Caf", [0xe9, 3]])
}

// Any byte but an ASCII control character, or any whole character but one of those.
type TypedByte = u8 where it >= 0x20 and it != 0x7f
type Typing = byte(TypedByte) | latin1(TypedByte) | character(Char) | short_pause

test "whatever is typed, each character goes into the field, or rings the bell and marks it" (
  typings: List<Typing>,
) {
  var desk = Desk(columns: 223), typed = List<u8>()
  desk.host_sends(concat(["\x1bT", [0xff, ' '], "\x1bU"]))
  desk.deliver_all()
  for typing in typings.first_items(223) {
    bytes: List<u8> = match typing {
      :byte(byte) => [byte]
      :latin1(byte) => "{Char(byte)}".into_bytes()
      :character(character) if Int(character) >= 0x80 => "{character}".into_bytes()
      :character(_) => continue
      :short_pause => {
        desk.hear_nothing(200ms)
        continue
      }
    }

    typed.extend(bytes)
    desk.hear(bytes)
  }

  desk.hear_nothing(1s)
  characters = typed.utf8_lossy().char_list()
  kept = characters.filter(character => Int(character) is 0x20..=0x7e | 0xa0..=0xff)
  field = desk.session.station.form.fields[0]
  expect field.cells[..field.caret] == kept.map(character => u8(Int(character)))
  expect field.is_marked == (kept != characters)
  expect desk.rings() == field.is_marked
}

test "in any state, a byte that isn't UTF-8 does what a character that the model lacks does" {
  var stray = desk_in_each_state(), lacking = copy stray
  stray.hear([u8(each(0x80, 0xa3, 0xc3, 0xe9, 0xf1, 0xff))])
  stray.hear_nothing(1s)
  lacking.hear("鳥")
  expect stray.session.station == lacking.session.station
}

test "a character that the model lacks is refused once, at its first byte, before a redraw can come" {
  var desk = Desk()
  desk.host_sends(form_labeled("A"))
  desk.deliver_all()
  typed: List<u8> = each([0xe9], [0xc4], [0xf1], [0xe9, 0xa0], concat(["鳥"]), concat(["🩰"]))
  for at, byte in typed {
    desk.hear([byte])
    expect desk.rings() == (at == 0)
  }

  desk.host_sends("\rA\x1bU")
  desk.press("a\r")
  desk.deliver_all()
  expect desk.form() == "Aa______"
    and desk.session.station.keyboard is :stopped(:send(:refused_typing))
}

test "the end of a long read is heard, from the host and from the window" {
  var desk = Desk()
  desk.host_sends(form_labeled("A").repeat(1000) + form_labeled("B"))
  desk.press("x{backspace}".repeat(2100) + "b\r")
  desk.deliver_all()
  expect desk.form() == "Bb______" and desk.session.take_outbox() == "\x02\x1f !b\x03"
}

test "a paste that's too long is refused whole, however it's split" {
  var desk = Desk()
  desk.host_sends(form_labeled("A"))
  desk.press("{paste_start}{"a".repeat(each(8, 65, 10_000))}")
  while not desk.line.is_empty() { desk.deliver(1000) }
  desk.press("b{paste_end}")
  desk.deliver_all()
  expect desk.form() == "A_______"
  expect desk.session.station.notice == :refused(:in_field(:no_room))
}

type Tenths = Int where 0 <= it <= 25
type DuringPaste = more(Piece) | pause(Tenths) | host(Remark) | redraw | answers | stray_answers

table Piece | bytes: Str {
  letter    | "a"
  enter     | "\r"
  ctrl_q    | ctrl_q
  escape    | escape
  half_end  | "\x1b[201"
  new_start | paste_start
}

// The window answers whatever it's asked, a byte at a time. `stray_answers` were asked for earlier.
test "a paste is over just when none of it has come for 2 s, and Ctrl-Q then works" (
  steps: List<DuringPaste>,
) {
  var desk = desk_in_each_state(), silence = 0s
  desk.press(paste_start)
  desk.deliver_all()
  for step in steps + [:pause(20)] {
    match step {
      :more(piece) => {
        desk.hear(piece.bytes)
        silence = 0s
      }
      :pause(tenths) => {
        desk.wait(100ms * tenths)
        silence += 100ms * tenths
      }
      :host(remark) => {
        desk.host_does(remark)
        desk.render()
      }
      :redraw => desk.host_sends("\rA\x1bU")
      :answers => while not desk.line.is_empty() { desk.read_line(1) }
      :stray_answers => desk.hear("\x1b[3;60R\x1b[2;7R")
    }

    expect not desk.session.station.form.fields[0].cells.has('a')
    expect desk.hangs_up_after("{ctrl_q}{ctrl_q}") == (silence >= 2s)
    if silence >= 2s { return }

    // The event loop has to wake when it's over, and mustn't spin until then.
    expect desk.time_to_deadline() == 2s - silence
  }
}

test "in any state, a paste that never ends is refused as one with a tab is" {
  var endless = desk_in_each_state(), tabbed = copy endless
  endless.hear("{paste_start}{each("", "a")}")
  endless.hear_nothing(2s)
  tabbed.hear("{paste_start}a\t{paste_end}")
  expect endless.rings() == tabbed.rings()

  endless.host_sends("\x1bU")
  tabbed.host_sends("\x1bU")
  expect endless.session.station.form == tabbed.session.station.form
  expect endless.session.station.keyboard == tabbed.session.station.keyboard
}

// The numbers that a VT220 gave its keys. rxvt ends one with ~, or with $, ^ or @ for Shift, Ctrl
// or both, and puts another ESC in front for Alt.
const key_numbers: List<Int> = [
  1, 2, 3, 4, 5, 6, 7, 8, 11, 12, 13, 14, 15, 17, 18, 19, 20, 21, 23, 24, 25, 26, 28, 29, 31, 32,
  33, 34,
]

test "no unlisted key rings, ends a stop or takes the next key with it, however it's split" {
  desk = desk_in_each_state()
  (alt, endings) = each(("", "$^@"), ("\x1b", "~$^@"))
  next = each("1", "S", " ", "\r", left)
  var expected = copy desk
  expected.hear(next)
  sent = expected.session.take_outbox()

  for number in key_numbers {
    for ending in endings.chars {
      bytes = "{alt}\x1b[{number}{ending}{next}"
      for chunk_size in [1, 4, bytes.size] {
        var trial = copy desk
        for chunk in bytes.bytes.chunks(chunk_size) { trial.hear(chunk) }
        expect (bytes, trial.session.take_outbox()) == (bytes, sent)
        expect (bytes, trial.session.station) == (bytes, expected.session.station)
      }
    }
  }
}

test "Esc by itself doesn't swallow a later key" {
  var desk = Desk()
  desk.host_sends(form_labeled("A"))
  desk.press(escape)
  desk.deliver_all()
  desk.wait(100ms)
  desk.press("a")
  desk.deliver_all()
  expect desk.form() == "Aa______"
}

// Codes of the model's, whole and broken, and sequences that a modern window would act on.
table Fragment | bytes: Str {
  escape       | "\x1b"
  message      | "\x1bM*"
  field        | "\x1bT# "
  move         | "\x1b= "
  unlock       | "\x1bU"
  bell         | "\x07"
  clipboard    | "\x1b]52;c;ZXZpbA=="
  reset        | "\x1bc"
  text         | "[?1049l"
}

type Noise = fragment(Fragment) | byte(u8)

fn Noise.bytes(self) -> List<u8> {
  match self {
    :fragment(fragment) => copy fragment.bytes.bytes
    :byte(byte) => [byte]
  }
}

test "no byte within a message alters the form or the lock, and the next byte is obeyed" (
  noise: List<Noise>,
  chunk_size: u8,
) {
  var desk = Desk()
  desk.host_sends(form_labeled("A"))
  desk.press("wig")
  desk.deliver_all()

  // The keyboard is open, paused, locked or opening.
  desk.host_sends(each("", "\x1bL", "\r", "\r\x1bU"))
  before = copy desk.session.station

  text = copy noise.flat_map(piece => piece.bytes()).first_items(223)
  for chunk in concat(["\x1bM", [u8(text.size + 32)], text]).chunks(Int(chunk_size) + 1) {
    desk.session.hear_host(chunk)
    expect desk.session.station.form == before.form
    expect desk.session.station.keyboard == before.keyboard
  }

  expect desk.session.station.message
    == text.map(byte => if byte is 0..=0x1f | 0x7f..=0x9f { '?' } else { byte })

  desk.host_sends("\x0c")
  expect desk.form() == "        "
}

test "whatever the host sends, the window is only drawn on, now and at the end" (
  noise: List<Noise>,
) {
  var desk = Desk()
  desk.render()
  for piece in noise {
    desk.session.hear_host(piece.bytes())
    output = desk.take_frame()
    expect tui.is_drawing_only(output.replace("\x07", "").replace("\x1b[6n", ""))

    last_screen = view.plain_text(desk.session.station)
    expect last_screen.chars.all(character => Int(character) is 10 | 0x20..=0x7e | 0xa0..=0xff)
  }
}

test "the bell rings once, for the host or for a key that's dropped" {
  var desk = Desk()
  desk.render()
  if each(true, false) { desk.session.hear_host("\x07\x07") } else { desk.hear("a") }

  expect desk.take_frame().count("\x07") == 1
  expect desk.take_frame() == ""
}

test "leaving waits for the keys and answers that are on their way, and uses none of them" {
  var desk = Desk()
  desk.host_sends(form_labeled("A"))
  desk.press("rm\r")
  desk.line.extend(desk.window.push(desk.session.begin_leaving((60, 3))))
  while not desk.session.has_left() { desk.read_line(1) }

  expect desk.line.is_empty() and desk.form() == "A_______" and desk.session.take_outbox() == ""
}
