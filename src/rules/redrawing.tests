// The window is drawn afresh after a resize or Ctrl-L.
import server/scenarios
import ../desk { Desk, form_labeled }
import ../keys { ctrl_l }
import ../scene { show_card, with_host }

test "a resize redraws the form" with scenarios {
  with_host([show_card(owned: "12")], window => {
    window.pane.resize(60, 10)
    window.process.resize(60, 10)
    window.run_for(100ms)
    expect window.shows("Owned 12") and window.shows("Enlarge the window to 80x24")
  })
}

test "a window that's resized and put back is drawn afresh" with scenarios {
  with_host([show_card(owned: "12")], window => {
    for (columns, rows) in [(3, 3), (80, 24)] {
      window.pane.resize(columns, rows)
      window.process.resize(columns, rows)
    }

    window.run_for(100ms)
    expect window.shows("Owned 12") and window.shows("READY")
  })
}

test "a long message is cut off at the window's edge, until the window is widened" with scenarios {
  message = "{"x".repeat(83)}NOT saved"
  with_host([show_card(), :stdout("\x1bM|{message}")], window => {
    expect window.line(22) == "x".repeat(80)

    window.pane.resize(100, 24)
    window.process.resize(100, 24)
    window.run_for(100ms)
    expect window.line(22) == message
  })
}

test "Ctrl-L mends a window that something else has written on" {
  var desk = Desk()
  desk.host_sends(form_labeled("A"))
  _ = desk.window.push("\x1b[Hjunk")
  desk.press(ctrl_l)
  desk.deliver_all()
  expect desk.window.frame(0).text().lines()[0].trim_end() == "A"
}
