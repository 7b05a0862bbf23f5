// These tests run the real main on a simulated machine.
import server/scenarios { CommandResult, run_command }

const example: [u8] = embed "../examples/season.log"

// Worked out by hand from the example's lines.
const example_report = """
  Estimated deposits in mg, as of 2027-01-07

  vessel       scale   silt  biofilm  combined
  A1           11584   8440     7375     27399
  A2           25220  13610     6708     45538
  A3            8800   4400     3300     16500
  whole train  45604  26450    17383     89437

  Due for cleaning, with the limits reached:
  A2  scale, combined

  """

fn with_tool(scene: fn()) {
  scenarios.run(main, autostart: false, files: [("season.log", example.utf8_lossy())], scene)
}

test "the example, from a file or from standard input" with scenarios {
  with_tool(() => {
    expected = CommandResult { stdout: example_report }
    expect run_command("season.log") == expected
    expect run_command("", input: example.utf8_lossy()) == expected
    expect run_command("-", input: example.utf8_lossy()) == expected
  })
}

test "having no limits isn't reported as having no vessel due" with scenarios {
  with_tool(() => {
    expect run_command("", input: "vessels A\nlimits silt=1").stdout
      .ends_with("\nNo vessel is due for cleaning.\n")
    expect run_command("", input: "").stdout == """
      Estimated deposits in mg, before any event

      vessel       scale  silt  biofilm  combined
      whole train      0     0        0         0

      The log sets no limits, so it can't say which vessels are due.

      """
  })
}

test "a log with a mistake prints no estimates" with scenarios {
  with_tool(() => {
    expect run_command("", input: "vessels A\n2027-01-01 swap B\n")
      == CommandResult { exit_code: 1, stderr: "foulant: line 2: there's no vessel called \"B\"\n" }
  })
}

test "a log that's missing" with scenarios {
  with_tool(() => {
    expect run_command("x")
      == CommandResult { exit_code: 2, stderr: "foulant: \"x\": no such file or folder\n" }
  })
}

test "a second log is refused, and not ignored" with scenarios {
  with_tool(() => {
    stderr = "foulant: too many arguments for [LOG]: expected at most 1 (see --help)\n"
    expect run_command("season.log season.log") == CommandResult { exit_code: 2, stderr }
  })
}

test "a vessel's name can't send control codes to the terminal" with scenarios {
  with_tool(() => {
    name = "A\u{1b}[2J"
    log = "vessels {name}\nlimits silt=1\n2027-01-01 day scale=0 silt=1 biofilm=0 flows {name}=1"
    printed = run_command("", input: log).stdout
    expect printed.count("A\u{fffd}[2J") == 2 and not printed.contains("\u{1b}")

    refused = run_command("", input: "2027-01-01 swap {name}")
    expect refused.exit_code == 1 and not refused.stderr.contains("\u{1b}")
  })
}

const one_day = "2027-01-04 day scale=0.04 silt=0.02 biofilm=0.01 flows A=210 B=180\n"

// What the command prints for a log whose only event is `one_day`.
fn one_day_report(due_list: Str) -> CommandResult {
  estimates = """
    Estimated deposits in mg, as of 2027-01-04

    vessel       scale  silt  biofilm  combined
    A             8400  4200     2100     14700
    B             7200  3600     1800     12600
    whole train  15600  7800     3900     27300
    """
  CommandResult { stdout: "{estimates}\n\n{due_list}\n" }
}

const due_heading = "Due for cleaning, with the limits reached:"

test "a limits line keeps the limits that it doesn't name" with scenarios {
  with_tool(() => {
    expect run_command("", input: "vessels A B\nlimits scale=8000\nlimits silt=9000\n{one_day}")
      == one_day_report("{due_heading}\nA  scale")

    raised = "vessels A B\nlimits scale=7000 silt=3600\n{one_day}limits scale=8400\n"
    expect run_command("", input: raised)
      == one_day_report("{due_heading}\nA  scale, silt\nB  silt")
  })
}

test "none removes a limit, even one that isn't set" with scenarios {
  with_tool(() => {
    log = "vessels A B\nlimits scale=7000 combined=14700\n{one_day}"
    expect run_command("", input: "{log}limits scale=none silt=4000 biofilm=none\n")
      == one_day_report("{due_heading}\nA  silt, combined")
  })
}

test "having no limit left isn't reported as having no vessel due" with scenarios {
  with_tool(() => {
    expected = one_day_report("The log sets no limits, so it can't say which vessels are due.")
    log = "vessels A B\nlimits scale=7000\nlimits silt=1\n{one_day}"
    expect run_command("", input: "{log}limits silt=none\nlimits scale=none\n") == expected
    expect run_command("", input: "vessels A B\nlimits silt=none\n{one_day}") == expected
  })
}

test "a vessel called #2 is refused, and doesn't vanish" with scenarios {
  with_tool(() => {
    day = "2027-01-04 day scale=0.04 silt=0.02 biofilm=0.01 flows A=100 #2=300"
    advice = "a name can't start with #, and a comment here needs a space after the #"
    expect run_command("", input: "vessels A #2 #3\nlimits scale=8000\n{day} #3=300\n")
      == CommandResult { exit_code: 1, stderr: "foulant: line 1: found \"#2\", but {advice}\n" }
    expect run_command("", input: "vessels A\nlimits scale=8000\n{day}\n")
      == CommandResult { exit_code: 1, stderr: "foulant: line 3: found \"#2=300\", but {advice}\n" }
  })
}

test "every other comment stays a comment, and PV#2 is a good name" with scenarios {
  log = """
    vessels A PV#2 # rack #1
    limits scale=7200
      #2027-01-03 day scale=1 silt=1 biofilm=1 flows A=1
    2027-01-04 day scale=0.04 silt=0.02 biofilm=0.01 flows A=210 PV#2=180
    2027-01-05 swap A #worn #2

    """
  stdout = """
    Estimated deposits in mg, as of 2027-01-05

    vessel       scale  silt  biofilm  combined
    A                0     0        0         0
    PV#2          7200  3600     1800     12600
    whole train   7200  3600     1800     12600

    Due for cleaning, with the limits reached:
    PV#2  scale

    """
  with_tool(() => {
    expect run_command("", input: log) == CommandResult { stdout }
  })
}

test "a stretch of zero bytes in a comment can't hide a day" with scenarios {
  with_tool(() => {
    log = "vessels A B\nlimits scale=8000\n# note{"\u{0}".repeat(8)} A=210 B=180\n"
    stderr = "foulant: line 3: the line has a zero byte in it, so the log may be damaged\n"
    expect run_command("", input: log) == CommandResult { exit_code: 1, stderr }
  })
}
