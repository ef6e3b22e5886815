// Last entries, and Ctrl-D.
import exec { Exec, ScriptStep }
import server/scenarios
import ../keys { ctrl_d, ctrl_y, ctrl_z, f8, insert, right }
import ../scene { ballet_page, brief_lock, owned_page, read_page, refused, show_card, with_host }

test "Ctrl-D repeats each field of the last card, and sends nothing by itself" with scenarios {
  page = "\x02\x1f 'Swan Lake\x1f!&12\x03"
  with_host([show_card(), read_page, show_card()], window => {
    window.press("Swan Lake\t12\r")
    window.press("{ctrl_d}\t{ctrl_d}")
    expect Exec.stdin_of(0) == page and window.bells() == 0

    window.press("\r")
    expect Exec.stdin_of(0) == page + page
  })
}

test "on the first card, Ctrl-D has nothing to repeat" with scenarios {
  with_host([show_card()], window => {
    window.press(ctrl_d)
    expect window.line(23) == " READY | Nothing to repeat | Ctrl-Q: hang up"
    expect window.bells() == 1 and window.red_fields() == []

    window.press("\r")
    expect Exec.stdin_of(0) == "\x02\x03"
  })
}

test "Ctrl-D repeats the host's own text without its blanks, and typing goes on after it"
    with scenarios {
  with_host([show_card("Giselle", "  12"), read_page, show_card()], window => {
    window.press("\r")
    window.press("{ctrl_d} II\t{ctrl_d}0\r")
    expect Exec.stdin_of(0) == "\x02\x03\x02\x1f 'Giselle II\x1f!&120\x03"
  })
}

test "Ctrl-D replaces the whole text even while inserting, and Ctrl-Z undoes it" with scenarios {
  with_host([show_card(), read_page, show_card("Swan Lake")], window => {
    window.press("Giselle\r")
    window.press("{insert}{right}{right}{ctrl_d}")
    expect window.line(0) == "Ballet Giselle" and window.pane.frame(0).cursor == (14, 0)

    window.press(ctrl_z)
    expect window.line(0) == "Ballet Swan Lake"
  })
}

test "repeating what the host wrote isn't a change" with scenarios {
  with_host([show_card(), read_page, show_card("Giselle")], window => {
    window.press("Giselle\r")
    window.press("{ctrl_d}\r")
    expect Exec.stdin_of(0) == ballet_page("Giselle") + "\x02\x03"
  })
}

test "a last entry outlives a search form" with scenarios {
  steps = [show_card(), read_page, :stdout("\x0c\n\nFind \x1bT* \x1bU"), read_page, show_card()]
  with_host(steps, window => {
    window.press("Giselle\r")
    window.press(ctrl_d)
    expect window.line(2) == "Find" and window.shows("Nothing to repeat")

    window.press("7\r")
    window.press(ctrl_d)
    expect window.line(0) == "Ballet Giselle"
  })
}

test "a stop drops Ctrl-D, what wasn't sent isn't repeated, and an empty entry empties a field"
    with scenarios {
  with_host([show_card(), read_page, show_card(), :read_until("\x018"), show_card()], window => {
    window.press("Giselle\r")
    window.press("Sylvia{f8}{ctrl_d}")
    expect window.is_stopped("Changes will be lost") and window.line(0) == "Ballet Sylvia"

    window.press(ctrl_y)
    expect Exec.stdin_of(0) == ballet_page("Giselle") + "\x018"

    window.press("{ctrl_d}\t5{ctrl_d}")
    expect window.line(0) == "Ballet Giselle" and window.line(1) == "Owned"
  })
}

test "Ctrl-D is held under lock, and then repeats the latest entry" with scenarios {
  with_host([show_card(), read_page, show_card(), read_page, show_card()] + brief_lock, window => {
    for keys in ["Giselle\r", "Sylvia\r"] { window.press(keys) }
    window.run_for(1s)
    window.press(ctrl_d)
    expect window.line(0) == "Ballet" and window.shows("LOCKED")

    window.run_for(1s)
    expect window.line(0) == "Ballet Sylvia"
  })
}

test "what Ctrl-Y sent is repeated, and Enter stops at it again" with scenarios {
  with_host([show_card(), read_page, show_card()], window => {
    window.press("\t1-2\r{ctrl_y}")
    window.press("\t{ctrl_d}\r")
    expect window.is_stopped("Not a number") and window.line(1) == "Owned 1-2"
    expect Exec.stdin_of(0) == owned_page("1-2")
  })
}

test "an entry that doesn't fit, or has a letter for a numeric field, is refused whole"
    with scenarios {
  (owned, reason) =
    each(("12500", "That doesn't fit in this field"), ("n/a", "This field takes only numbers"))

  steps = [ScriptStep.stdout("\x0c\nOwned \x1bN* {owned}\x1bU"), read_page, show_card(owned: "7")]
  with_host(steps, window => {
    window.press("\r")
    window.press("\t{ctrl_d}")
    expect window.shows(reason) and window.bells() == 1 and window.red_fields() == ["7"]

    window.press("\r")
    expect window.is_stopped(refused)
  })
}
