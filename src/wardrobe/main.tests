import server/scenarios { start_command }

// Returns all that the inventory writes when the terminal sends these bytes.
fn output_for(input: Str) -> List<u8> {
  var output = List<u8>()
  scenarios.run(main, autostart: false, () => {
    process = start_command("", piped_input: input.bytes)
    expect process.wait_for_exit(1s) == 0
    output = process.stdout_bytes()
  })

  output
}

test "a saved change is there on coming back to the costume" with scenarios {
  output = output_for("\x02\x1f$.Odile's tutu\x03\x018\x017\x013")
  expect output.contains("Saved. 1 field came") and output.contains("Odile's tutu")
  expect output.ends_with("The wardrobe is closed.")
}

test "a refused page's changes count toward the next one" with scenarios {
  output = output_for("\x02\x1f&^8\x03\x02\x1f$^9\x03\x017\x018")
  expect output.contains("We don't own that many") and output.contains("Saved.")
  expect output.contains("\x1b=&^\x1bN#$8")
}
