// These tests run the real main on a simulated machine, with a scripted host.
import exec { Exec, Script, ScriptStep }
import server/scenarios { CommandResult, run_command }
import ./keys { ctrl_z, end, insert, right }
import ./scene { Window, owned_page, read_page, show_card, unlock, with_host }

with scenarios

const other_table = """
  name other
  rows 2
  columns 20
  offset 48
  text-field SO
  unlock SI
  page-start DC1
  page-field HT
  page-end CR
  """

// The program `stock` takes these steps, and then exits with that code. Nothing is started yet.
pub fn with_machine(steps: List<ScriptStep>, exit_code: Int, scene: fn()) {
  files: [(Str, [u8])] = [("other.table", other_table), ("bad.table", "\nbeep BEL")]
  scenarios.run(main, autostart: false, files: files, () => {
    Exec.only_scripts = true
    Exec.register("stock", Script { steps, code: exit_code })
    scene()
  })
}

test "a form is edited locally, and the host gets one page" {
  with_machine([show_card(owned: "12"), read_page, :sleep(1s)], 0, () => {
    var window = Window.open("stock --all")
    window.press("\t3")
    expect window.line(1) == "Owned 3" and Exec.stdin_of(0) == ""

    window.press("\r9\r")
    expect window.shows("LOCKED") and Exec.stdin_of(0) == owned_page("3")
    expect window.process.wait_for_exit(5s) == 0
    expect Exec.calls == [["stock", "--all"]]
  })
}

test "another model's table is followed" {
  with_machine([:stdout("Wig \x0e50\x0f"), :read_until("\r"), :sleep(1s)], 0, () => {
    var window = Window.open("--model other.table stock")
    window.press("red\r")
    expect Exec.stdin_of(0) == "\x11\t04red\r"
  })
}

test "a page of full rows reaches the host whole" {
  rows = List.filled_by(22, row => "{Char(u8(row + 32))}")
  fields = rows.map(row => "\x1b={row} \x1bTp ").join("")
  with_machine([:stdout("{fields}\x1bU"), read_page, :sleep(1s)], 0, () => {
    var window = Window.open("stock")
    window.press("{"x".repeat(80)}\t".repeat(22) + "\r")
    expect Exec.stdin_of(0) == "\x02{rows.map(row => "\x1f{row} {"x".repeat(80)}").join("")}\x03"
  })
}

test "a window that's resized and put back is drawn afresh" {
  with_host([show_card(owned: "12")], window => {
    for (columns, rows) in [(3, 3), (80, 24)] {
      window.pane.resize(columns, rows)
      window.process.resize(columns, rows)
    }

    window.run_for(100ms)
    expect window.shows("Owned 12") and window.shows("READY")
  })
}

test "typing in a number's first cell replaces it, unless it's inserted" {
  (owned, keys, sent) =
    each(("12", "9", "9"), ("  12", "9", "9"), ("12", "{right}9", "19"), ("12", "{insert}9", "912"))

  with_host([show_card("", owned)], window => {
    window.press("\t{keys}\r")
    expect Exec.stdin_of(0) == owned_page(sent)
  })
}

test "Ctrl-Z puts back what the host wrote, or was last sent" {
  with_host([show_card(owned: "n/a"), read_page, unlock, read_page, unlock], window => {
    window.press("\t1,5{ctrl_z}")
    expect window.line(1) == "Owned n/a" and window.red_fields() == []

    window.press("\r")
    expect Exec.stdin_of(0) == "\x02\x03"

    window.press("7\r")
    expect Exec.stdin_of(0) == "\x02\x03{owned_page("7")}"

    window.press("8")
    expect window.line(1) == "Owned 78"

    window.press(ctrl_z)
    expect window.line(1) == "Owned 7"
  })
}

test "a resize redraws the form" {
  with_host([show_card(owned: "12")], window => {
    window.pane.resize(60, 10)
    window.process.resize(60, 10)
    window.run_for(100ms)
    expect window.shows("Owned 12") and window.shows("Enlarge the window to 80x24")
  })
}

test "the exit code is the host's, or says why there's none" {
  with_machine([], 7, () => {
    expect Window.open("stock").process.wait_for_exit(5s) == 7

    missing = Window.open("nothing").process
    expect missing.wait_for_exit(5s) == 127
    expect missing.terminal_output().contains("understudy: nothing wasn't found")
  })
}

test "a bad table or no window stops it before the host starts" {
  with_machine([], 0, () => {
    stderr = "understudy: bad.table:2: there's no setting or code called beep\n"
    expect run_command("--model bad.table stock") == CommandResult { exit_code: 2, stderr }
    expect run_command("--model none.table stock").exit_code == 2
    expect run_command("stock").stderr.contains("can't use the window")
    expect Exec.calls == []
  })
}

test "the host's last screen stays in the window" {
  with_machine([:stdout("\x0cNo stock file\n  in /costumes\n\x1bM#Bye")], 1, () => {
    window = Window.open("stock")
    expect window.process.wait_for_exit(5s) == 1
    expect window.process.terminal_output()
      .replace("\r", "")
      .ends_with("No stock file\n  in /costumes\nBye\n")
  })
}

test "a form with no fields refuses typing, and is sent as an empty page" {
  with_host([:stdout("\x0cClosed\x1bU")], window => {
    window.press("a")
    expect window.bells() == 1 and window.line(23).contains("This form has no fields")
    expect window.line(0) == "Closed"

    window.press("\r")
    expect Exec.stdin_of(0) == "\x02\x03"
  })
}

test "a long message is cut off at the window's edge, until the window is widened" {
  message = "{"x".repeat(83)}NOT saved"
  with_host([show_card(), :stdout("\x1bM|{message}")], window => {
    expect window.line(22) == "x".repeat(80)

    window.pane.resize(100, 24)
    window.process.resize(100, 24)
    window.run_for(100ms)
    expect window.line(22) == message
  })
}
