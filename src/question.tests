import extra/tui

fn ask(size: (Size, Size), seed: u64 = 0) -> Question? {
  var rng = random.new(seed)
  Question.new(size, (1, 0), edit rng)
}

test "a window with one row, or with one cell below the top row, isn't asked" {
  expect ask(each((80, 1), (1, 2), (0, 24), (0, 0))) is none
}

test "it asks just enough for odds of 2^32, in a window of any size" {
  (size, count) = each(((2, 2), 32), ((1, 4), 21), ((80, 24), 3), ((256, 257), 2), ((255, 258), 3))
  expect ask(size)?.asked.size == count + 1
}

test "every cell below the top row is asked about, and no other" {
  var seen = Set<Position>()
  for seed in 0..10 { seen.extend(ask((3, 3), u64(seed))?.asked else []) }
  expect seen.keys().sorted() == [(0, 1), (0, 2), (1, 1), (1, 2), (2, 1), (2, 2)]
}

test "only a window with room for the frame answers, and its cursor is put back" (seed: u64) {
  (columns, rows) = each((80, 24), (100, 30), (79, 24), (80, 23))
  var question = ask((80, 24), seed) else panic("there's room")
  var window = tui.Pane.new(columns, rows, 0), reader = window_input.WindowInput.new()
  for input in reader.hear(window.push(question.request), Clock.monotonic()) {
    expect not question.is_answered()
    question.hear(input)
  }

  expect question.is_answered() == (columns >= 80 and rows >= 24)
  expect window.frame(0).cursor == (1, 0) and window.frame(0).text().is_blank()
}
