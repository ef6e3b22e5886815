// Finds out when the window has read all that it has been sent so far. The window's cursor is moved
// to several positions, and it's asked where the cursor is at each.
//
// Nothing but those positions tells one answer from another, and an old one may come at any time:
// late, in part, moved to the edge of a window that has shrunk, or left over from an earlier run.
// So they're drawn at random, and whatever was asked before can match them only by chance.
import random { Rng }
import ./window_input { Input }

// That chance is at most one in this many, for each old position that the window reports.
const odds = 1 << 32

// A column and a row of the window, counting from 0.
type Position = (Int, Int)

// `request` is what to write to the window. `heard` has the latest positions that it has reported,
// up to as many as were asked about.
pub type Question { pub readonly request: Text, asked: List<Position>, heard: List<Position> = [] }

// `size` is the window's columns and rows, and `cursor` is where to leave its cursor. Returns none
// if the window is too small to ask. Its top row is no use, since a report from there reads as F3.
pub fn Question.new(size: (Size, Size), cursor: Position?, edit rng: Rng) -> Question? {
  (columns, rows) = size
  if rows < 2 or columns < 1 { return none }

  choices = i128(columns) * (rows - 1)
  if choices < 2 { return none }

  // Only a window that has room for the whole frame reports its far corner.
  var asked: List<Position> = [(columns - 1, rows - 1)], odds_needed: i128 = odds
  while odds_needed > 1 {
    asked.push((rng.below(columns), rng.between(1, rows - 1)))
    odds_needed = (odds_needed + choices - 1) / choices
  }

  queries = asked.map(position => "{move_to(position)}\x1b[6n").join("")
  Question { request: queries + (cursor.map(position => move_to(position)) else ""), asked }
}

fn move_to(position: Position) -> Text {
  (column, row) = position
  "\x1b[{i128(row) + 1};{i128(column) + 1}H"
}

// Call this with each of the window's inputs, in order.
pub fn Question.hear(edit self, input: Input) {
  claim @request == old @request and @asked == old @asked

  // It takes every position that was asked about, in order, with no other between them.
  claim @is_answered()
    == (old @is_answered()
      or (input is :answer(column, row) and (old @heard + [(column, row)]).ends_with(@asked)))

  if input is :answer(column, row) and not @is_answered() {
    @heard.push((column, row))
    @heard = copy @heard.last_items(@asked.size)
  }
}

pub fn Question.is_answered(self) -> Bool { @heard == @asked }
