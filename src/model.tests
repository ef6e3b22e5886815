const smallest = """
  name tiny
  rows 2
  columns 4
  offset 32
  unlock ESC U
  page-start STX
  page-field US
  page-end ETX
  """

test "the built-in table is read" {
  model = built_in()
  expect (model.name, model.rows, model.columns, model.offset) == ("tessera-80", 22, 80, 32)
  expect Action.all.all(action => model.host_codes.any(known => known.action == action))
  expect model.function_keys.get(3) == [1, '3'] and not model.function_keys.has(9)
}

test "a byte is a name, a character or hex, and a comment is left out" {
  model = parse("{smallest}\r\n\n# Nothing.\n  bell 0x9b NUL US SP DEL 7 0x23 # Rings.")
  expect model.host_codes[1] == HostCode { code: [0x9b, 0, 31, 32, 127, '7', '#'], action: :bell }
}

test "the same code may go each way" { expect parse("{smallest}\nbell STX") succeeds }

// Returns what's wrong with the smallest table, once some of it has been replaced.
fn problem(from: Str, to: Str) -> (Int?, Text) {
  _ = parse(smallest.replace(from, to)) catch e { return (e.line, e.problem) }
  (none, "nothing")
}

test problem {
  "rows 2", "rows 224"       => (none, "nothing")
  "rows 2", "rows 225"       => (2, "rows has to be a number from 1 to 224")
  "columns 4", "columns 0"   => (3, "columns has to be a number from 1 to 224")
  "offset 32", "offset 3 2"  => (4, "offset has to be a number from 0 to 255")
  "tiny", "../tiny"          => (1, "a name is one word of letters, digits and hyphens")
  "rows", "lines"            => (2, "there's no setting or code called lines")
  "rows 2", ""               => (none, "rows is missing")
  "unlock", "lock"           => (none, "unlock is missing")
  "rows 2", "rows 2\nrows 3" => (3, "rows was already given on line 2")
  "ETX", "ETX\nf1 SO\nf1 SI" => (10, "f1 was already given on line 9")
  "ESC U", "U"               => (5, "a code has to begin with a control character")
  "ESC U", ""                => (5, "a code has to begin with a control character")
  "ESC U", "ESC 0x100"       => (5, "0x100 isn't an ASCII name, one character or 0xNN")
  "ESC U", "ESC U\nbell ESC" => (5, "this code begins with the one on line 6")
  "ETX", "ETX\nf12 US"       => (9, "this code begins with the one on line 7")
}
