// Turns the host's bytes into commands, and transmissions into bytes, by a model's table.
import ./charset { Glyph }
import ./field { Coordinate, Kind, Place, Width }
import ./form { Entry }
import ./model { Action, Model }
import ./station { Command, Transmission }

// `pending` is the start of a code whose end hasn't arrived.
pub type Decoder { pending: List<u8> }

type Reading = complete(Command) | padding | incomplete | invalid

pub fn Decoder.new() -> Decoder { Decoder { pending: [] } }

// Returns the commands that these bytes finish. The host's output may be split anywhere.
pub fn Decoder.push(edit self, model: Model, bytes: [u8]) -> List<Command> {
  claim never panics

  var commands = List<Command>()
  for byte in bytes {
    @pending.push(byte)
    var reading = interpret(model, @pending)

    // The byte that breaks one code may begin the next, such as the one that clears the screen.
    if reading is :invalid and @pending.size > 1 and begins_code(model, byte) {
      commands.push(:unknown(@pending[..@pending.size - 1]))
      @pending = [byte]
      reading = interpret(model, @pending)
    }

    match reading {
      :complete(command) => commands.push(command)
      :invalid => commands.push(:unknown(@pending))
      :padding => {}
      :incomplete => continue
    }

    @pending.clear()
  }

  commands
}

fn interpret(model: Model, bytes: [u8]) -> Reading {
  if bytes is [byte] and Glyph.of(byte) is some(glyph) { return :complete(:draw(:glyph(glyph))) }

  for known in model.host_codes {
    if bytes.strip_prefix(known.code) is some(rest) {
      return read_operands(model, known.action, rest)
    }

    if known.code.starts_with(bytes) { return :incomplete }
  }

  :invalid
}

fn begins_code(model: Model, byte: u8) -> Bool {
  model.host_codes.any(known => known.code[0] == byte)
}

// Only another code cuts a code's numbers short. After any other bad byte they're still read to
// their end, or the rest would be drawn on the form.
fn read_operands(model: Model, action: Action, bytes: [u8]) -> Reading {
  // A message waits for as many bytes as its length says, and is nothing but a message, whatever
  // they are.
  claim if action is :message and bytes.size > 0 and bytes[0] >= model.offset {
    text = bytes[1..]
    if text.size < bytes[0] - model.offset {
      result is :incomplete
    } else {
      result is :complete(:message(shown)) and shown.size == text.size and every i in 0..text.size {
        shown[i] == if text[i] < 0x20 or 0x7f <= text[i] < 0xa0 { '?' } else { text[i] }
      }
    }
  }

  operands = bytes.first_items(action.numbers)
  if operands.any(byte => byte < model.offset and begins_code(model, byte)) { return :invalid }
  if operands.size < action.numbers { return :incomplete }

  numbers = operands.filter_map(byte => Coordinate.of(Int(byte) - model.offset))
  if numbers.size < action.numbers { return :invalid }

  :complete(match action {
    :clear => :draw(:clear)
    :move => :draw(:move(Place { row: numbers[0], column: numbers[1] }))
    :carriage_return => :draw(:carriage_return)
    :new_line => :draw(:new_line)
    :normal => :draw(:look(:normal))
    :bright => :draw(:look(:bright))
    :reverse => :draw(:look(:reverse))
    :text_field => return read_field(:text, numbers[0], numbers[1])
    :numeric_field => return read_field(:numeric, numbers[0], numbers[1])
    :cursor => :draw(:cursor)
    :lock => :lock
    :unlock => :unlock
    :bell => :bell
    :message => return read_message(numbers[0], bytes[1..])
    :ignore => return :padding
  })
}

fn read_field(kind: Kind, width: Coordinate, tab_rank: Coordinate) -> Reading {
  :complete(:draw(:field(kind, Width.of(width) else return :invalid, u8(tab_rank))))
}

// The length is trusted. If a byte could end the text early, the rest would be drawn on the form.
fn read_message(length: Int, bytes: [u8]) -> Reading {
  if bytes.size < length { return :incomplete }

  :complete(:message(bytes.map(byte => Glyph.of(byte) else '?')))
}

pub fn encode(model: Model, transmission: Transmission) -> List<u8> {
  proved require if transmission is :page(entries) {
    every entry in entries {
      entry.place.row < model.rows and entry.place.column < model.columns
    }
  }

  claim never panics
  claim if transmission is :function(code) { result == code }

  // A page has each entry in turn, and nothing else.
  claim if transmission is :page(entries) {
    result
      == model.page_start + entries.flat_map(entry => entry_bytes(model, entry)) + model.page_end
  }

  match transmission {
    :function(code) => code
    :page(entries) => {
      var bytes: List<u8> = model.page_start
      for entry in entries {
        bytes.extend(model.page_field)
        bytes.push(address_byte(model, entry.place.row))
        bytes.push(address_byte(model, entry.place.column))
        for glyph in entry.text { bytes.push(glyph) }
      }

      bytes + model.page_end
    }
  }
}

fn address_byte(model: Model, coordinate: Coordinate) -> u8 {
  u8.of(coordinate + model.offset) else panic("a table's rows and columns all have an address")
}

pub spec fn entry_bytes(model: Model, entry: Entry) -> [u8] {
  address = [u8.wrap(entry.place.row + model.offset), u8.wrap(entry.place.column + model.offset)]
  model.page_field + address + entry.text
}
