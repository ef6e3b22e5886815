// A costume inventory for the Tessera 80, to try the stand-in with. It keeps its stock in memory.
// Like a real old program, it has the codes written in, and shares nothing with the stand-in.
import io

// The form's fields. Tab goes down the left side and then the right, which isn't screen order.
table Part | label: Str | row: u8 | column: u8 | width: u8 | is_count: Bool {
  name     | "Costume"  | 4       | 14         | 28        | false
  ballet   | "Ballet"   | 6       | 14         | 28        | false
  size     | "Size"     | 8       | 14         | 6         | false
  owned    | "Owned"    | 4       | 62         | 3         | true
  on_loan  | "On loan"  | 6       | 62         | 3         | true
  repairs  | "Repairs"  | 11      | 14         | 51        | false
}

// The text of each Part, in Latin-1.
type Costume = List<List<u8>>

// The terminal sends each change once, so `draft` keeps those of a page that was refused.
type Inventory { stock: List<Costume>, shown: Size, draft: Costume }

const offset: u8 = 32
const unlock = "\x1bU"

const samples: List<List<Text>> = [
  ["Odette's tutu", "Swan Lake", "S", "3", "1", "Feathers loose on the left hip"],
  ["Mouse King's head", "The Nutcracker", "L", "1", "0", ""],
  ["Doll's pinafore", "Coppélia", "XS", "12", "4", "Two need new ribbons"],
]

fn latin1(text: Str) -> List<u8> { text.char_list().map(character => u8(Int(character))) }

fn move_to(row: u8, column: u8) -> List<u8> { [0x1b, '=', row + offset, column + offset] }

fn message(text: Str) -> List<u8> { concat(["\x1bM", [u8(text.size) + offset], text]) }

fn Inventory.show(edit self, index: Size) -> List<u8> {
  (@shown, @draft) = (index, @stock[index])
  title = "  WARDROBE".pad_end(64) + "Costume {index + 1} of {@stock.size}  "
  var output = concat(["\x0c", move_to(1, 0), "\x1br", title, "\x1bn"])
  for rank, part in Part.all {
    define = if part.is_count { "\x1bN" } else { "\x1bT" }
    output += concat([move_to(part.row, part.column - 10), part.label])
    output += concat([
      move_to(part.row, part.column),
      define,
      [part.width + offset, u8(rank) + offset],
    ])
    output += @draft[rank]
  }

  concat([output, move_to(20, 4), "\x1bbEnter Save    F7 Previous    F8 Next    F3 Exit", unlock])
}

// `page` is what comes between STX and ETX. The form is left as it is, apart from the cursor.
fn Inventory.save(edit self, page: [u8]) -> List<u8> {
  var changed = 0
  for entry in page.split(0x1f) {
    if Part.all.first_where(part => entry.starts_with(move_to(part.row, part.column)[2..]))
        is some(part) {
      @draft[Int(part)] = entry[2..]
      changed += 1
    }
  }

  owned = @draft[Int(Part.owned)].to_u64() else return refuse(:owned, "Enter a whole number")
  on_loan = @draft[Int(Part.on_loan)].to_u64() else return refuse(:on_loan, "Enter a whole number")
  if on_loan > owned { return refuse(:on_loan, "We don't own that many") }

  @stock[@shown] = @draft
  concat([message("Saved. {changed.with_noun("field", "fields")} came in that page."), unlock])
}

fn refuse(part: Part, why: Str) -> List<u8> {
  concat([move_to(part.row, part.column), "\x1bC\x07", message("Not saved. {why}."), unlock])
}

fn main() {
  stock = samples.map(sample => sample.map(text => latin1(text)))
  var inventory = Inventory { stock, shown: 0, draft: [] }, request = List<u8>()
  io.write_stdout(inventory.show(0))
  while io.read_stdin_chunk() is some(chunk) {
    for byte in chunk {
      request.push(byte)
      reply = match request {
        [0x01, '3'] => return io.write_stdout("\x0cThe wardrobe is closed.")
        [0x01, '7'] => inventory.show((inventory.shown - 1).floor_mod(stock.size))
        [0x01, '8'] => inventory.show((inventory.shown + 1) % stock.size)
        [0x01, _] => concat([message("That key does nothing here."), unlock])
        [0x02, ..] if byte == 0x03 => inventory.save(request[1..request.size - 1])
        else => continue
      }

      request.clear()
      io.write_stdout(reply)
    }
  }
}
