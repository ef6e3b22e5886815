import ./helpers { glyphs }

// Returns the key for what a modern terminal sends.
fn key_for(bytes: Str) -> Key? {
  var window = window_input.WindowInput.new()
  inputs = window.hear(bytes, Clock.monotonic())
  to_key(model.built_in(), try inputs.first())
}

test key_for {
  "é"                           => :text([0xe9])
  "Z"                           => :text(['Z'])
  "鳥"                          => :untypable_text
  "\u{85}"                      => :untypable_text
  "\r"                          => :send
  "\x19"                        => :go_on
  "\t"                          => :move(:next)
  "\x1b[Z"                      => :move(:previous)
  "\x1b[A"                      => :move(:up)
  "\x1b[B"                      => :move(:down)
  "\x1b[D"                      => :change(:left)
  "\x1b[C"                      => :change(:right)
  "\x1b[H"                      => :change(:home)
  "\x1b[F"                      => :change(:end)
  "\x7f"                        => :change(:backspace)
  "\x08"                        => :change(:backspace)
  "\x1b[3~"                     => :change(:delete)
  "\x0b"                        => :change(:erase_rest)
  "\x15"                        => :change(:erase_all)
  "\x1a"                        => :change(:restore)
  "\x04"                        => :repeat
  "\x1b[2~"                     => :toggle_insert
  "\x1bOR"                      => :function([1, '3'])
  "\x1b[24~"                    => :missing_function
  "\x1bx"                       => none
  "\x03"                        => none
  "\x1b[200~tutu\r\n\x1b[201~"  => :text(glyphs("tutu"))
  "\x1b[200~tutu\rwig\x1b[201~" => :untypable_text
  "\x1b[200~tutu\twig\x1b[201~" => :untypable_text
  "\x1b[200~tutu\n\n\x1b[201~"  => :untypable_text
  "\x1b[200~tutu \x1b[201~"     => :text(glyphs("tutu "))
}
