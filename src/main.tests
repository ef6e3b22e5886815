// Starting and ending the real main, on a simulated machine. Each rule's tests are in rules/.
import exec { Exec, Script, ScriptStep }
import server/scenarios { CommandResult, run_command }
import ./scene { Window }

with scenarios

const other_table = """
  name other
  rows 2
  columns 20
  offset 48
  text-field SO
  unlock SI
  page-start DC1
  page-field HT
  page-end CR
  """

// The program `stock` takes these steps, and then exits with that code. Nothing is started yet.
pub fn with_machine(steps: List<ScriptStep>, exit_code: Int, scene: fn()) {
  files: [(Str, [u8])] = [("other.table", other_table), ("bad.table", "\nbeep BEL")]
  scenarios.run(main, autostart: false, files: files, () => {
    Exec.only_scripts = true
    Exec.register("stock", Script { steps, code: exit_code })
    scene()
  })
}

test "another model's table is followed" {
  with_machine([:stdout("Wig \x0e50\x0f"), :read_until("\r"), :sleep(1s)], 0, () => {
    var window = Window.open("--model other.table stock")
    window.press("red\r")
    expect Exec.stdin_of(0) == "\x11\t04red\r"
  })
}

test "the exit code is the host's, or says why there's none" {
  with_machine([], 7, () => {
    expect Window.open("stock").process.wait_for_exit(5s) == 7

    missing = Window.open("nothing").process
    expect missing.wait_for_exit(5s) == 127
    expect missing.terminal_output().contains("understudy: nothing wasn't found")
  })
}

test "a bad table or no window stops it before the host starts" {
  with_machine([], 0, () => {
    stderr = "understudy: bad.table:2: there's no setting or code called beep\n"
    expect run_command("--model bad.table stock") == CommandResult { exit_code: 2, stderr }
    expect run_command("--model none.table stock").exit_code == 2
    expect run_command("stock").stderr.contains("can't use the window")
    expect Exec.calls == []
  })
}

test "the host's last screen stays in the window" {
  with_machine([:stdout("\x0cNo stock file\n  in /costumes\n\x1bM#Bye")], 1, () => {
    window = Window.open("stock")
    expect window.process.wait_for_exit(5s) == 1
    expect window.process.terminal_output()
      .replace("\r", "")
      .ends_with("No stock file\n  in /costumes\nBye\n")
  })
}
