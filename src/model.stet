// A model of terminal, as read from a table. models/tessera-80.table explains the format.
import ./charset { Glyph }
import ./form { Extent }

const built_in_table: [u8] = embed "../models/tessera-80.table"

// What a code from the host does, and how many numbers follow it.
pub table Action  | word: Str       | numbers: Int {
  clear           | "clear"         | 0
  move            | "move"          | 2
  carriage_return | "return"        | 0
  new_line        | "new-line"      | 0
  normal          | "normal"        | 0
  bright          | "bright"        | 0
  reverse         | "reverse"       | 0
  text_field      | "text-field"    | 2
  numeric_field   | "numeric-field" | 2
  cursor          | "cursor"        | 0
  lock            | "lock"          | 0
  unlock          | "unlock"        | 0
  bell            | "bell"          | 0
  message         | "message"       | 1
  ignore          | "ignore"        | 0
}

// A code begins with a control character, so no text can be taken for one.
pub type Code = List<u8> where it.size > 0 and Glyph.of(it[0]) is none
pub data HostCode { code: Code, action: Action }

pub data Model {
  name: Text,
  rows: Extent,
  columns: Extent,
  offset: u8,
  host_codes: List<HostCode>,
  page_start: Code,
  page_field: Code,
  page_end: Code,
  function_keys: Map<Int, Code>,
} where rows + offset <= 256, columns + offset <= 256

pub data TableError { line: Int?, problem: Text }

// One line of a table.
data Row { line: Int, word: Text, values: List<Text> }

const control_names = "NUL SOH STX ETX EOT ENQ ACK BEL BS HT LF VT FF CR SO SI DLE DC1 DC2 DC3 DC4 "
  + "NAK SYN ETB CAN EM SUB ESC FS GS RS US SP"

const single_words: List<Text> = [
  "name", "rows", "columns", "offset", "page-start", "page-field", "page-end",
]

pub fn built_in() -> Model {
  parse(built_in_table) catch _ { panic("the built-in table is valid") }
}

pub fn parse(bytes: [u8]) -> Model {
  rows = split_rows(bytes.utf8_lossy())
  var host_codes = List<HostCode>(), function_keys = Map<Int, Code>()
  var received = List<Row>(), sent = List<Row>()
  for row in rows {
    if Action.all.first_where(action => action.word == row.word) is some(action) {
      host_codes.push(HostCode { code: row.code(), action })
      received.push(row)
    } else if function_number(row.word) is some(number) {
      function_keys[number] = only_row(rows, row.word).code()
      sent.push(row)
    } else if not single_words.has(row.word) {
      fail row.error("there's no setting or code called {row.word}")
    } else if row.word.starts_with("page-") {
      sent.push(row)
    }
  }

  check_unambiguous(received)
  check_unambiguous(sent)
  if not host_codes.any(known => known.action is :unlock) { fail missing("unlock") }

  // The last row and the last column have to fit in a byte, with the offset added.
  offset = only_row(rows, "offset").number(0, 255)
  Model {
    name: only_row(rows, "name").name(),
    rows: only_row(rows, "rows").number(1, 256 - offset),
    columns: only_row(rows, "columns").number(1, 256 - offset),
    offset: u8(offset),
    host_codes,
    page_start: only_row(rows, "page-start").code(),
    page_field: only_row(rows, "page-field").code(),
    page_end: only_row(rows, "page-end").code(),
    function_keys,
  }
}

fn split_rows(text: Str) -> List<Row> {
  var rows = List<Row>()
  for index, line in text.lines() {
    var words = line.words().map(word => "{word}")
    if words.find_where(word => word.starts_with("#")) is some(comment) { words.truncate(comment) }
    if words.first() is some(word) { rows.push(Row { line: index + 1, word, values: words[1..] }) }
  }

  rows
}

fn only_row(rows: [Row], word: Str) -> Row {
  match rows.filter(row => row.word == word) {
    [] => fail missing(word)
    [row] => row
    [first, second, ..] => fail second.error("{word} was already given on line {first.line}")
  }
}

// If one code began with another, whoever reads them couldn't tell where it ends.
fn check_unambiguous(rows: [Row]) {
  // In sorted order, a code comes just before one that begins with it, if any does.
  codes = rows.map(row => (row.code(), row.line)).sorted()
  for i in 1..codes.size {
    (shorter, its_line) = codes[i - 1]
    (longer, line) = codes[i]
    if longer.starts_with(shorter) {
      fail TableError { line, problem: "this code begins with the one on line {its_line}" }
    }
  }
}

fn function_number(word: Str) -> Int? {
  for number in 1..=12 {
    if word == "f{number}" { return number }
  }

  none
}

fn Row.code(self) -> Code {
  bytes = @values.map(value => {
    parse_byte(value) else fail @error("{value} isn't an ASCII name, one character or 0xNN")
  })

  Code.of(bytes) else fail @error("a code has to begin with a control character")
}

fn parse_byte(word: Str) -> u8? {
  if word.size == 1 { return word[0] }
  if word == "DEL" { return 0x7f }
  if word.strip_prefix("0x") is some(digits) { return u8.of(try digits.parse_digits(16)) }
  u8(try control_names.words().list().find(word))
}

fn Row.number(self, low: Int, high: Int) -> Int {
  if @values is [digits] and digits.to_int() is some(number) and low <= number <= high {
    return number
  }

  fail @error("{@word} has to be a number from {low} to {high}")
}

// The name goes in TERM, where other programs use it to look up a file.
fn Row.name(self) -> Text {
  if @values is [name]
      and name.bytes.all(byte => byte.is_letter() or byte.is_digit() or byte == '-') {
    return name
  }

  fail @error("a name is one word of letters, digits and hyphens")
}

fn Row.error(self, problem: Str) -> TableError { TableError { line: @line, problem } }

fn missing(word: Str) -> TableError { TableError { line: none, problem: "{word} is missing" } }
