// Which key of the old terminal each key of a modern keyboard stands for.
import extra/tui
import ./charset
import ./model { Model }
import ./station { Key }
import ./window_input { Input }

// Returns none for an input that means nothing to the old terminal.
pub fn to_key(model: Model, input: Input) -> Key? {
  match input {
    :key(:char(character), :plain) => typed("{character}")
    // A spreadsheet ends a copied cell with a line break. No other one is accepted, so a paste
    // never presses Send.
    :paste(text) => typed(text.trim_suffix("\n").trim_suffix("\r"))
    :key(:function(number), :plain) => {
      :function(model.function_keys.get(number) else return :missing_function)
    }
    :key(key, mods) => named_key(key, mods)
    :bad_character => :untypable_text
    :unfinished_paste => :unfinished_paste
    :answer(..) => none
  }
}

fn typed(text: Str) -> Key { :text(charset.to_glyphs(text) else return :untypable_text) }

table named_key(key: tui.Key, mods: tui.Mods) -> Key? {
  :enter     | :plain => :send
  :escape    | :plain => :back
  :char('y') | :ctrl  => :go_on
  :tab       | :plain => :move(:next)
  :tab       | :shift => :move(:previous)
  :up        | :plain => :move(:up)
  :down      | :plain => :move(:down)
  :left      | :plain => :change(:left)
  :right     | :plain => :change(:right)
  :home      | :plain => :change(:home)
  :end       | :plain => :change(:end)
  :backspace | :plain => :change(:backspace)
  :char('h') | :ctrl  => :change(:backspace)
  :delete    | :plain => :change(:delete)
  :char('k') | :ctrl  => :change(:erase_rest)
  :char('u') | :ctrl  => :change(:erase_all)
  :char('z') | :ctrl  => :change(:restore)
  :char('d') | :ctrl  => :repeat
  :insert    | :plain => :toggle_insert
  _          | _      => none
}
