// Draws what the host asks for. The host has a pen of its own, apart from the user's cursor.
import ./charset { Glyph }
import ./field { Field, Kind, Place, Width }
import ./form { Cell, Form, Look, has_host_glyph, has_new_field, has_same_contents, has_same_marks }

pub type Drawing =
  | clear
  | move(Place)
  | carriage_return
  | new_line
  | look(Look)
  | glyph(Glyph)
  | field(kind: Kind, width: Width, tab_rank: u8)
  | cursor

// Why something that the host asked for wasn't drawn.
pub type Mistake = off_screen | field_too_wide | cursor_on_label

// `place` may be off the screen. Nothing is drawn until it's back, so that the text that follows a
// bad move doesn't land on something else.
pub data Pen { place: Place = Place { row: 0, column: 0 }, look: Look = :normal }

pub fn Pen.draw(edit self, edit form: Form, drawing: Drawing) -> Mistake? {
  claim has_drawn(form, old form, old @place, drawing)

  place = @place
  match drawing {
    :clear => {
      form = Form.new(form.rows, form.columns)
      self = Pen {}
    }
    :move(to) => @place = to
    :look(look) => @look = look
    :carriage_return => @place.column = 0
    :new_line => if place.row < form.rows { @place = next_row(form, place) }
    :glyph(_) | :field(..) | :cursor if not form.contains(place) => return :off_screen
    :glyph(glyph) => {
      form.write(place, Cell { glyph, look: @look })
      if place.column + 1 < form.columns {
        @place.column += 1
      } else {
        @place = next_row(form, place)
      }
    }
    // The pen stays at the field's start, so that the text that follows fills it.
    :field(kind, width, tab_rank) => {
      if place.column + width > form.columns { return :field_too_wide }
      form.define(place, width, kind, tab_rank)
    }
    :cursor => if not form.place_cursor(place) { return :cursor_on_label }
  }

  none
}

// Whether a drawing with the pen at `place` has done this to the fields, and nothing more. So it
// loses only the typing that it draws over, and what it writes never counts as the user's change.
pub spec fn has_drawn(form: Form, before: Form, place: Place, drawing: Drawing) -> Bool {
  is_on_screen = place.row < before.rows and place.column < before.columns
  match drawing {
    :clear => form.fields.size == 0
    :glyph(glyph) if is_on_screen => has_host_glyph(form, before, place, glyph)
    :field(kind, width, tab_rank) if is_on_screen and place.column + width <= before.columns => {
      has_new_field(form, before, Field.new(place, width, kind, tab_rank))
    }
    else => has_same_contents(form, before) and has_same_marks(form, before)
  }
}

// A form never scrolls, so the top row follows the bottom one.
fn next_row(form: Form, place: Place) -> Place {
  Place { row: (place.row + 1) % form.rows, column: 0 }
}
