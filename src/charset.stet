// The old terminal's character set is Latin-1, so one byte fills one cell.

pub const blank: u8 = ' '

// A byte that can be shown in a cell. Every other byte is a control character.
pub type Glyph = u8 where 0x20 <= it <= 0x7e or 0xa0 <= it

// Returns none if the terminal lacks one of the characters.
pub fn to_glyphs(text: Str) -> List<Glyph>? {
  var glyphs = List<Glyph>()
  for character in text.chars { glyphs.push(try Glyph.of(try u8.of(Int(character)))) }
  glyphs
}

pub fn to_text(glyphs: [Glyph]) -> Text {
  var text = ""
  for glyph in glyphs { text.push_char(Char(glyph)) }
  text
}

expect to_glyphs("Coppélia").map(glyphs => (glyphs.size, to_text(glyphs))) == (8, "Coppélia")
expect to_glyphs(each("白鳥", "a\tb", "\x7f", "\u{85}")) is none
