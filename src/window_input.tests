// Which of the window's bytes are which key, character or paste, and how long each is waited for.
import exec { Exec }
import server/scenarios
import ./desk { Desk, Remark, desk_in_each_state, form_labeled }
import ./keys { ctrl_q, escape, keypad_enter, left, paste_end, paste_start }
import ./scene { ballet_page, chatter, not_sent, refused, show_card, with_host }

// Returns the inputs that the bytes make at once, and those that 2 s of silence then add.
fn inputs_for(bytes: [u8]) -> (List<Input>, List<Input>) {
  var reader = WindowInput.new()
  at_once = reader.hear(bytes, Clock.monotonic())
  (at_once, reader.hear_nothing(Clock.monotonic() + 2s))
}

test inputs_for {
  "é"                         => ([:key(:char('é'), :plain)], [])
  escape                      => ([], [:key(:escape, :plain)])
  "\x1b[3;60R"                => ([:answer(59, 2)], [])
  "{paste_start}a{paste_end}" => ([:paste("a")], [])
  "{paste_start}a"            => ([], [:unfinished_paste])
  paste_end                   => ([], [])
  "\x1b[I\x1b[<0;1;1M"        => ([], [])
  [0x80]                      => ([:bad_character], [])
  [0xc1]                      => ([:bad_character], [])
  [0xc2]                      => ([], [:bad_character])
  [0xc3]                      => ([], [:bad_character])
  [0xc4]                      => ([:bad_character], [])
}

test "a key whose bytes arrive apart isn't typed as text" {
  var desk = Desk()
  desk.host_sends(form_labeled("A"))
  desk.press("ab\x1b[")
  desk.deliver_all()
  desk.wait(10ms)
  desk.press("Dc")
  desk.deliver_all()
  expect desk.form() == "Aac_____"
}

test "Esc by itself doesn't swallow a later key" {
  var desk = Desk()
  desk.host_sends(form_labeled("A"))
  desk.press(escape)
  desk.deliver_all()
  desk.wait(100ms)
  desk.press("a")
  desk.deliver_all()
  expect desk.form() == "Aa______"
}

test "control keys that aren't listed do nothing, and the keypad's Enter sends" with scenarios {
  with_host([show_card()], window => {
    window.press("Swan\x03\x1c\x13\n Lake")
    expect window.bells() == 0 and Exec.stdin_of(0) == ""

    window.press(keypad_enter)
    expect Exec.stdin_of(0) == ballet_page("Swan Lake")
  })
}

test "rxvt's Shift-F11 and Shift-F12 take nothing with them" with scenarios {
  pause = each(0s, 200ms, 800ms)
  with_host([show_card()], window => {
    for keys in ["\x1b[24$", "Swan", "\t", "\x1b[23$", "125", "\r"] {
      window.process.type_text(keys)
      if pause > 0s { window.run_for(pause) }
    }

    window.run_for(100ms)
    expect Exec.stdin_of(0) == "\x02\x1f 'Swan\x1f!&125\x03" and window.bells() == 0
  })
}

// The numbers that a VT220 gave its keys. rxvt ends one with ~, or with $, ^ or @ for Shift, Ctrl
// or both, and puts another ESC in front for Alt.
const key_numbers: List<Int> = [
  1, 2, 3, 4, 5, 6, 7, 8, 11, 12, 13, 14, 15, 17, 18, 19, 20, 21, 23, 24, 25, 26, 28, 29, 31, 32,
  33, 34,
]

test "no unlisted key rings, ends a stop or takes the next key with it, however it's split" {
  desk = desk_in_each_state()
  (alt, endings) = each(("", "$^@"), ("\x1b", "~$^@"))
  next = each("1", "S", " ", "\r", left)
  var expected = copy desk
  expected.hear(next)
  sent = expected.session.take_outbox()

  for number in key_numbers {
    for ending in endings.chars {
      bytes = "{alt}\x1b[{number}{ending}{next}"
      for chunk_size in [1, 4, bytes.size] {
        var trial = copy desk
        for chunk in bytes.bytes.chunks(chunk_size) { trial.hear(chunk) }
        expect (bytes, trial.session.take_outbox()) == (bytes, sent)
        expect (bytes, trial.session.station) == (bytes, expected.session.station)
      }
    }
  }
}

test "a character whose bytes arrive apart is sent as one Latin-1 byte" {
  var desk = Desk()
  desk.host_sends(form_labeled("A"))
  desk.press(concat(["Caf", [0xc3]]))
  desk.deliver_all()
  desk.wait(each(0s, 200ms))
  desk.press([0xa9, '\r'])
  desk.deliver_all()
  expect desk.session.take_outbox() == concat(["\x02\x1f !Caf", [0xe9, 3]])
}

test "a byte that isn't UTF-8 is refused, and the keys after it still work" with scenarios {
  (before, after) = each(("Copp", "lia"), ("Caf", ""))
  with_host([show_card()], window => {
    window.press(concat([before, [0xe9], after, "\r"]))
    expect window.is_stopped(refused) and window.red_fields() == [before + after]
    expect window.bells() == 1 and Exec.stdin_of(0) == ""
  })
}

test "a byte that may begin a Latin-1 character is refused only after 1 s" with scenarios {
  with_host([show_card()], window => {
    window.press(concat(["Swan", [0xc3]]))
    window.run_for(400ms)
    expect window.bells() == 0 and window.red_fields() == []

    window.run_for(1s)
    expect window.bells() == 1 and window.red_fields() == ["Swan"]
    expect window.shows("This terminal has no such key or character")
  })
}

test "a character that the model lacks is refused once, at its first byte, before a redraw can come" {
  var desk = Desk()
  desk.host_sends(form_labeled("A"))
  desk.deliver_all()
  typed: List<u8> = each([0xe9], [0xc4], [0xf1], [0xe9, 0xa0], concat(["鳥"]), concat(["🩰"]))
  for at, byte in typed {
    desk.hear([byte])
    expect desk.rings() == (at == 0)
  }

  desk.host_sends("\rA\x1bU")
  desk.press("a\r")
  desk.deliver_all()
  expect desk.form() == "Aa______"
    and desk.session.station.keyboard is :stopped(:send(:refused_typing))
}

test "in any state, a byte that isn't UTF-8 does what a character that the model lacks does" {
  var stray = desk_in_each_state(), lacking = copy stray
  stray.hear([u8(each(0x80, 0xa3, 0xc3, 0xe9, 0xf1, 0xff))])
  stray.hear_nothing(1s)
  lacking.hear("鳥")
  expect stray.session.station == lacking.session.station
}

// Any byte but an ASCII control character, or any whole character but one of those.
type TypedByte = u8 where it >= 0x20 and it != 0x7f
type Typing = byte(TypedByte) | latin1(TypedByte) | character(Char) | short_pause

test "whatever is typed, each character goes into the field, or rings the bell and marks it" (
  typings: List<Typing>,
) {
  var desk = Desk(columns: 223), typed = List<u8>()
  desk.host_sends(concat(["\x1bT", [0xff, ' '], "\x1bU"]))
  desk.deliver_all()
  for typing in typings.first_items(223) {
    bytes: List<u8> = match typing {
      :byte(byte) => [byte]
      :latin1(byte) => "{Char(byte)}".into_bytes()
      :character(character) if Int(character) >= 0x80 => "{character}".into_bytes()
      :character(_) => continue
      :short_pause => {
        desk.hear_nothing(200ms)
        continue
      }
    }

    typed.extend(bytes)
    desk.hear(bytes)
  }

  desk.hear_nothing(1s)
  characters = typed.utf8_lossy().char_list()
  kept = characters.filter(character => Int(character) is 0x20..=0x7e | 0xa0..=0xff)
  field = desk.session.station.form.fields[0]
  expect field.cells[..field.caret] == kept.map(character => u8(Int(character)))
  expect field.is_marked == (kept != characters)
  expect desk.rings() == field.is_marked
}

test "a paste with shorter pauses goes in, however long it takes" with scenarios {
  with_host([show_card()], window => {
    for piece in ["{paste_start}Swan", " La", "ke", paste_end] {
      window.press(piece)
      window.run_for(900ms)
    }

    window.press("\r")
    expect Exec.stdin_of(0) == ballet_page("Swan Lake") and window.bells() == 0
  })
}

test "a paste that's too long is refused whole, however it's split" {
  var desk = Desk()
  desk.host_sends(form_labeled("A"))
  desk.press("{paste_start}{"a".repeat(each(8, 65, 10_000))}")
  while not desk.line.is_empty() { desk.deliver(1000) }
  desk.press("b{paste_end}")
  desk.deliver_all()
  expect desk.form() == "A_______"
  expect desk.session.station.notice == :refused(:in_field(:no_room))
}

test "a paste that never ends is refused after 2 s, and what comes later is keys" with scenarios {
  with_host([show_card()] + chatter("\x1bM\"Hi"), window => {
    window.press("{paste_start}Swan")
    window.run_for(1800ms)
    expect window.bells() == 0

    window.run_for(200ms)
    expect window.bells() == 1 and window.line(0) == "Ballet" and window.red_fields() == [""]
    expect window.shows("That paste never ended")

    window.press("{paste_end}Lake{ctrl_q}")
    expect window.line(0) == "Ballet Lake" and window.shows(not_sent)

    window.press(ctrl_q)
    window.expect_hang_up()
  })
}

test "a host that keeps redrawing doesn't prolong a paste, and typing works after it"
    with scenarios {
  with_host([show_card()] + chatter("\x1b=% 12:00\x1bU"), window => {
    window.press("{paste_start}Swan")
    window.run_for(2s)
    window.press("Lake")
    expect window.bells() == 1 and window.line(0) == "Ballet Lake"
  })
}

test "in any state, a paste that never ends is refused as one with a tab is" {
  var endless = desk_in_each_state(), tabbed = copy endless
  endless.hear("{paste_start}{each("", "a")}")
  endless.hear_nothing(2s)
  tabbed.hear("{paste_start}a\t{paste_end}")
  expect endless.rings() == tabbed.rings()

  endless.host_sends("\x1bU")
  tabbed.host_sends("\x1bU")
  expect endless.session.station.form == tabbed.session.station.form
  expect endless.session.station.keyboard == tabbed.session.station.keyboard
}

type Tenths = Int where 0 <= it <= 25
type DuringPaste = more(Piece) | pause(Tenths) | host(Remark) | redraw | answers | stray_answers

table Piece | bytes: Str {
  letter    | "a"
  enter     | "\r"
  ctrl_q    | ctrl_q
  escape    | escape
  half_end  | "\x1b[201"
  new_start | paste_start
}

// The window answers whatever it's asked, a byte at a time. `stray_answers` were asked for earlier.
test "a paste is over just when none of it has come for 2 s, and Ctrl-Q then works" (
  steps: List<DuringPaste>,
) {
  var desk = desk_in_each_state(), silence = 0s
  desk.press(paste_start)
  desk.deliver_all()
  for step in steps + [:pause(20)] {
    match step {
      :more(piece) => {
        desk.hear(piece.bytes)
        silence = 0s
      }
      :pause(tenths) => {
        desk.wait(100ms * tenths)
        silence += 100ms * tenths
      }
      :host(remark) => {
        desk.host_does(remark)
        desk.render()
      }
      :redraw => desk.host_sends("\rA\x1bU")
      :answers => while not desk.line.is_empty() { desk.read_line(1) }
      :stray_answers => desk.hear("\x1b[3;60R\x1b[2;7R")
    }

    expect not desk.session.station.form.fields[0].cells.has('a')
    expect desk.hangs_up_after("{ctrl_q}{ctrl_q}") == (silence >= 2s)
    if silence >= 2s { return }

    // The event loop has to wake when it's over, and mustn't spin until then.
    expect desk.time_to_deadline() == 2s - silence
  }
}
