import ./helpers { at, entry, glyphs }

fn decoded(bytes: [u8]) -> List<Command> {
  var decoder = Decoder.new()
  decoder.push(model.built_in(), bytes)
}

test decoded {
  "\x0ca\r\n"                   => [:draw(:clear), :draw(:glyph('a')), :draw(:carriage_return), :draw(:new_line)]
  "\x1b=!#"                     => [:draw(:move(at(1, 3)))]
  "\x1bb\x1br\x1bn"             => [:draw(:look(:bright)), :draw(:look(:reverse)), :draw(:look(:normal))]
  "\x1bT% \x1bN!#"              => [:draw(:field(:text, 5, 0)), :draw(:field(:numeric, 1, 3))]
  "\x1bC\x1bL\x00\x7f\x1bU\x07" => [:draw(:cursor), :lock, :unlock, :bell]
  "\x1bM#Hi!a\x1bM "            => [:message(glyphs("Hi!")), :draw(:glyph('a')), :message([])]
  "\x1b=!"                      => []
  "\x02\x1bZa"                  => [:unknown([2]), :unknown([27, 'Z']), :draw(:glyph('a'))]
  "\x1bT  "                     => [:unknown([27, 'T', ' ', ' '])]
  "\x1b=!\x0c"                  => [:unknown([27, '=', '!']), :draw(:clear)]
  "\x1bM#a\tb"                  => [:message(glyphs("a?b"))]
  "\x1b=\x1f!a"                 => [:unknown([27, '=', 31, '!']), :draw(:glyph('a'))]
  "\x1b=\x0ca"                  => [:unknown([27, '=']), :draw(:clear), :draw(:glyph('a'))]
  "\x1bM#a\x1bU"                => [:message(glyphs("a?U"))]
  "\x1bM#\x00a\x7f\x1bU"        => [:message(glyphs("?a?")), :unlock]
  "\x1bM\x1bU"                  => [:unknown([27, 'M']), :unlock]
}

table Piece | bytes: Str {
  escape    | "\x1b"
  clear     | "\x0c"
  move      | "\x1b="
  field     | "\x1bT"
  message   | "\x1bM"
  number    | "#"
  letter    | "U"
}

test "it makes no difference where the host's output is split" (pieces: List<Piece>, size: u8) {
  text = pieces.map(piece => piece.bytes).join("")
  var decoder = Decoder.new(), commands = List<Command>()
  for chunk in text.bytes.chunks(Int(size) % 4 + 1) {
    commands.append(decoder.push(model.built_in(), chunk))
  }

  expect commands == decoded(text)
}

test "a code's numbers and text make one command with it, unless a code cuts its numbers short" (
  action: Action,
  numbers: [u8; 2],
  text: List<u8>,
) {
  chosen = Model { ..model.built_in(), offset: each(0, 32, 48) }
  known = chosen.host_codes.first_where(each_code => each_code.action == action) else return
  message = text.first_items(100)
  operands = if action is :message {
    concat([[u8(message.size) + chosen.offset], message])
  } else {
    concat([numbers[..action.numbers]])
  }

  if operands[..action.numbers].any(byte => chosen.host_codes.any(other => other.code[0] == byte)) {
    return
  }

  var decoder = Decoder.new()
  commands = decoder.push(chosen, concat([known.code, operands, "z"]))
  expect commands.filter(command => command is :draw(:glyph(_))) == [:draw(:glyph('z'))]
  expect commands.size == if action is :ignore { 1 } else { 2 }
}

test "a page has each field's address and text" {
  page = Transmission.page([entry(at(0, 1), "wig"), entry(at(2, 0), "")])
  expect encode(model.built_in(), page) == "\x02\x1f !wig\x1f\" \x03"
  expect encode(model.built_in(), :page([])) == "\x02\x03"
}

test "another table gives other bytes, both ways" {
  other = model.parse("""
    name other
    rows 256
    columns 256
    offset 0
    move DC1
    unlock 0x9b 0 h
    page-start ESC (
    page-field HT
    page-end ESC )
    """)

  var decoder = Decoder.new()
  expect decoder.push(other, [0x11, 0x11, 0xff, 0x9b, '0', 'h', 0x0c])
    == [:draw(:move(at(17, 255))), :unlock, :unknown([0x0c])]
  expect encode(other, :page([entry(at(255, 0), "é")])) == [27, '(', 9, 255, 0, 0xe9, 27, ')']
}
