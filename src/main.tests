// These tests run the real main on a simulated machine.
import server/scenarios { CommandResult, run_command }

const example: [u8] = embed "../examples/season.log"

// Worked out by hand from the example's lines.
const example_report = """
  Estimated deposits in mg, as of 2027-01-07

  vessel       scale   silt  biofilm  combined
  A1           11584   8440     7375     27399
  A2           25220  13610     6708     45538
  A3            8800   4400     3300     16500
  whole train  45604  26450    17383     89437

  Due for cleaning, with the limits reached:
  A2  scale, combined

  """

const example_plan = """
  Plan to 2027-02-06, if each vessel runs every day:
  A2  due since 2027-01-07: scale, combined
  A1  due on 2027-01-08: scale
  A3  due on 2027-01-09: scale, combined

  """

fn with_tool(scene: fn()) {
  scenarios.run(main, autostart: false, files: [("season.log", example.utf8_lossy())], scene)
}

fn expect_output(arguments: Str, log: Str, stdout: Str) {
  with_tool(() => {
    expect run_command(arguments, input: log) == CommandResult { stdout }
  })
}

// The log is refused in the same way with a plan and without.
fn expect_refusal(log: Str, message: Str) {
  with_tool(() => {
    for arguments in ["", "--plan 30"] {
      expect run_command(arguments, input: log)
        == CommandResult { exit_code: 1, stderr: "foulant: {message}\n" }
    }
  })
}

// The command can't start, though its standard input is a good log.
fn expect_usage_error(arguments: Str, message: Str) {
  with_tool(() => {
    expect run_command(arguments, input: "vessels A\nlimits scale=8000\n{one_day}")
      == CommandResult { exit_code: 2, stderr: "foulant: {message}\n" }
  })
}

const analysis = "scale=0.04 silt=0.02 biofilm=0.01"
const day = "2027-01-04 day {analysis}"
const one_day = "{day} flows A=210 B=180\n"

// The example

test "the example, from a file or from standard input" with scenarios {
  expect_output("season.log", "", example_report)
  expect_output(each("", "-"), example.utf8_lossy(), example_report)
}

test "the example's plan follows its usual report" with scenarios {
  stdout = "{example_report}\n{example_plan}"
  expect_output("--plan 30 season.log", "", stdout)
  expect_output("--plan 30", example.utf8_lossy(), stdout)
}

const readme: [u8] = embed "../README.md"

test "README.md shows the example's log, report and plan" {
  for shown in [example.utf8_lossy(), example_report, example_plan] {
    expect readme.contains("\n{shown}```\n")
  }
}

// Options and input

test "a log that's missing" with scenarios {
  expect_usage_error("x", `"x": no such file or folder`)
}

test "a second log is refused, and not ignored" with scenarios {
  message = "too many arguments for [LOG]: expected at most 1 (see --help)"
  expect_usage_error("season.log season.log", message)
}

test "a wrong --plan or --recent is refused" with scenarios {
  (arguments, message) = each(
    ("--plan 0", "--plan must be 1 to 3650"),
    ("--plan 3651", "--plan must be 1 to 3650"),
    ("--plan 1.5", "--plan has to be an integer"),
    ("--plan 30 --recent 0", "--recent must be 1 to 365"),
    ("--plan 30 --recent 366", "--recent must be 1 to 365"),
    ("--recent 14", "--recent needs --plan"),
    ("--plan 0 --plan 30", "--plan was given twice"),
  )
  expect_usage_error(arguments, "{message} (see --help)")
}

test "a log from Windows is read, though its last line has no line feed" with scenarios {
  log = "\u{feff}vessels A B\r\nlimits silt=2000\r\n"
    + "2027-01-04 day {analysis} flows A=200 B=200\r\n"
    + "2027-01-05 clean alkaline 50% silt,biofilm A"
  stdout = """
    Estimated deposits in mg, as of 2027-01-05

    vessel       scale  silt  biofilm  combined
    A             8000  1000     1000     10000
    B             8000  4000     2000     14000
    whole train  16000  5000     3000     24000

    Due for cleaning, with the limits reached:
    B  silt

    """
  expect_output("", log, stdout)
}

// Mistakes in a log

test "a log with a mistake prints no estimates" with scenarios {
  expect_refusal("vessels A\n2027-01-01 swap B\n", `line 2: there's no vessel called "B"`)
}

test "a log with a mistake prints no plan" with scenarios {
  log = "vessels A\nlimits silt=1\n2027-01-01 swap B\n"
  expect_refusal(log, `line 3: there's no vessel called "B"`)
}

test "the first mistake is the one that's named, and blank lines count" with scenarios {
  log = """
    vessels A
    limits scale=8000
    2027-01-05 day {analysis} flows A=100

    # logged late
    2027-01-04 clean acid 50% scale A
    2027-01-06 swap Z

    """
  expect_refusal(log, "line 6: 2027-01-04 is earlier than the event before it, on 2027-01-05")
}

test "a stretch of zero bytes in a comment can't hide a day" with scenarios {
  log = "vessels A B\nlimits scale=8000\n# note{"\u{0}".repeat(8)} A=210 B=180\n"
  expect_refusal(log, "line 3: the line has a zero byte in it, so the log may be damaged")
}

test "a line that's joined onto a vessels line is refused, and isn't lost" with scenarios {
  (log, line_number, word) = each(
    ("vessels A\nlimits scale=8000\nvessels B {day} flows A=300\n", 3, "scale=0.04"),
    ("vessels A Blimits scale=8000 silt=9000\n{day} flows A=300\n", 1, "scale=8000"),
    ("limits scale=8000\nvessels A {day} shared 300 A\n", 2, "scale=0.04"),
  )
  advice = "a name can't hold =, so two lines may have been joined"
  expect_refusal(log, "line {line_number}: found \"{word}\", but {advice}")
}

test "a cleaning that's pasted twice counts twice" with scenarios {
  log = """
    vessels A1
    limits scale=8000
    2027-01-04 day {analysis} flows A1=1000
    2027-01-05 clean acid 50% scale A1
    2027-01-05 clean acid 50% scale A1

    """
  stdout = """
    Estimated deposits in mg, as of 2027-01-05

    vessel       scale   silt  biofilm  combined
    A1            2500  20000    10000     32500
    whole train   2500  20000    10000     32500

    No vessel is due for cleaning.

    """
  expect_output("", log, stdout)
}

// Names and comments

test "a vessel called #2 is refused, and doesn't vanish" with scenarios {
  rest = "limits scale=8000\n{day} flows A=100 #2=300"
  advice = "a name can't start with #, and a comment here needs a space after the #"
  expect_refusal("vessels A #2 #3\n{rest} #3=300\n", "line 1: found \"#2\", but {advice}")
  expect_refusal("vessels A\n{rest}\n", "line 3: found \"#2=300\", but {advice}")
}

test "every other comment stays a comment, and PV#2 is a good name" with scenarios {
  log = """
    vessels A PV#2 # rack #1
    limits scale=7200
      #2027-01-03 day scale=1 silt=1 biofilm=1 flows A=1
    2027-01-04 day {analysis} flows A=210 PV#2=180
    2027-01-05 swap A #worn #2

    """
  stdout = """
    Estimated deposits in mg, as of 2027-01-05

    vessel       scale  silt  biofilm  combined
    A                0     0        0         0
    PV#2          7200  3600     1800     12600
    whole train   7200  3600     1800     12600

    Due for cleaning, with the limits reached:
    PV#2  scale

    """
  expect_output("", log, stdout)
}

test "vessels may be called shared and flows, in either form" with scenarios {
  log = """
    vessels shared flows
    2027-01-04 day {analysis} shared 20 flows shared
    2027-01-05 day {analysis} flows shared=5

    """
  stdout = """
    Estimated deposits in mg, as of 2027-01-05

    vessel       scale  silt  biofilm  combined
    shared         600   300      150      1050
    flows          400   200      100       700
    whole train   1000   500      250      1750

    The log sets no limits, so it can't say which vessels are due.

    """
  expect_output("", log, stdout)
}

test "a vessel's name can't send control codes to the terminal" with scenarios {
  with_tool(() => {
    name = "A\u{1b}[2J"
    log = "vessels {name}\nlimits silt=1\n2027-01-01 day scale=0 silt=1 biofilm=0 flows {name}=1"
    printed = run_command("", input: log).stdout
    expect printed.count("A\u{fffd}[2J") == 2 and not printed.contains("\u{1b}")

    refused = run_command("", input: "2027-01-01 swap {name}")
    expect refused.exit_code == 1 and not refused.stderr.contains("\u{1b}")
  })
}

test "a vessel's name can't send control codes through the plan" with scenarios {
  with_tool(() => {
    log = "vessels A\u{1b}[2J B\nlimits silt=1\n2027-01-01 swap B"
    expect run_command("--plan 1", input: log).stdout
      .ends_with("A\u{fffd}[2J  never fed, so no forecast\nB      never fed, so no forecast\n")
  })
}

// Limits

// What the command prints for a log whose only event is `one_day`.
fn one_day_report(due_list: Str) -> Text {
  estimates = """
    Estimated deposits in mg, as of 2027-01-04

    vessel       scale  silt  biofilm  combined
    A             8400  4200     2100     14700
    B             7200  3600     1800     12600
    whole train  15600  7800     3900     27300
    """
  "{estimates}\n\n{due_list}\n"
}

const due_heading = "Due for cleaning, with the limits reached:"

test "a limits line keeps the limits that it doesn't name" with scenarios {
  log = "vessels A B\nlimits scale=8000\nlimits silt=9000\n{one_day}"
  expect_output("", log, one_day_report("{due_heading}\nA  scale"))

  raised = "vessels A B\nlimits scale=7000 silt=3600\n{one_day}limits scale=8400\n"
  expect_output("", raised, one_day_report("{due_heading}\nA  scale, silt\nB  silt"))
}

test "none removes a limit, even one that isn't set" with scenarios {
  log = "vessels A B\nlimits scale=7000 combined=14700\n{one_day}"
    + "limits scale=none silt=4000 biofilm=none\n"
  expect_output("", log, one_day_report("{due_heading}\nA  silt, combined"))
}

test "having no limits isn't reported as having no vessel due" with scenarios {
  with_tool(() => {
    expect run_command("", input: "vessels A\nlimits silt=1").stdout
      .ends_with("\nNo vessel is due for cleaning.\n")
  })

  stdout = """
    Estimated deposits in mg, before any event

    vessel       scale  silt  biofilm  combined
    whole train      0     0        0         0

    The log sets no limits, so it can't say which vessels are due.

    """
  expect_output("", "", stdout)
}

test "having no limit left isn't reported as having no vessel due" with scenarios {
  stdout = one_day_report("The log sets no limits, so it can't say which vessels are due.")
  log = "vessels A B\nlimits scale=7000\nlimits silt=1\n{one_day}"
  expect_output("", "{log}limits silt=none\nlimits scale=none\n", stdout)
  expect_output("", "vessels A B\nlimits silt=none\n{one_day}", stdout)
}

// Shared flows

test "a shared flow is divided among the vessels that it names" with scenarios {
  log = """
    vessels A1 A2 A3 A4
    limits scale=8000
    2027-01-04 day {analysis} shared 600 A1 A2 A3

    """
  stdout = """
    Estimated deposits in mg, as of 2027-01-04

    vessel       scale   silt  biofilm  combined
    A1            8000   4000     2000     14000
    A2            8000   4000     2000     14000
    A3            8000   4000     2000     14000
    A4               0      0        0         0
    whole train  24000  12000     6000     42000

    Due for cleaning, with the limits reached:
    A1  scale
    A2  scale
    A3  scale

    """
  expect_output("", log, stdout)
}

test "both forms of a day may be mixed, even on one date" with scenarios {
  log = """
    vessels A1 A2 B1
    limits scale=50000
    2027-01-04 day {analysis} shared 421 A1 A2  # first stage
    2027-01-04 day scale=0.1 silt=0.01 biofilm=0 shared 180.5 B1
    2027-01-05 day {analysis} flows A1=200 A2=100
    2027-01-05 day {analysis} shared 100 A2 B1

    """
  stdout = """
    Estimated deposits in mg, as of 2027-01-05

    vessel       scale   silt  biofilm  combined
    A1           16420   8210     4105     28735
    A2           14420   7210     3605     25235
    B1           20050   2805      500     23355
    whole train  50890  18225     8210     77325

    No vessel is due for cleaning.

    Plan to 2027-02-04, if each vessel runs every day:
    B1  due on 2027-01-08: scale
    A1  due on 2027-01-10: scale
    A2  due on 2027-01-10: scale

    """
  expect_output("--plan 30", log, stdout)
}

test "a shared line's spare liter can make the first vessel that it names due" with scenarios {
  log = """
    vessels A B C
    limits scale=33334
    2027-01-04 day scale=1 silt=0 biofilm=0 shared 100 C A B

    """
  stdout = """
    Estimated deposits in mg, as of 2027-01-04

    vessel        scale  silt  biofilm  combined
    A             33333     0        0     33333
    B             33333     0        0     33333
    C             33334     0        0     33334
    whole train  100000     0        0    100000

    Due for cleaning, with the limits reached:
    C  scale

    """
  expect_output("", log, stdout)
}

test "a shared day's milligrams are rounded in the order of its names" with scenarios {
  log = """
    vessels A B C
    2027-01-04 day scale=0.4 silt=0.5 biofilm=0 shared 0.003 C A B

    """
  stdout = """
    Estimated deposits in mg, as of 2027-01-04

    vessel       scale  silt  biofilm  combined
    A                1     0        0         1
    B                0     1        0         1
    C                0     1        0         1
    whole train      1     2        0         3

    The log sets no limits, so it can't say which vessels are due.

    """
  expect_output("", log, stdout)
}

test "the largest reading is divided exactly, though the combined masses pass an Int"
    with scenarios {
  log = """
    vessels A B
    limits combined=9223372036854775807
    2027-01-04 day scale=1 silt=1 biofilm=0 shared 9223372036854775.807 A B

    """
  stdout = """
    Estimated deposits in mg, as of 2027-01-04

    vessel                     scale                 silt  biofilm              combined
    A            4611686018427387904  4611686018427387904        0   9223372036854775808
    B            4611686018427387903  4611686018427387903        0   9223372036854775806
    whole train  9223372036854775807  9223372036854775807        0  18446744073709551614

    Due for cleaning, with the limits reached:
    A  combined

    """
  expect_output("", log, stdout)
}

test "shared 0 feeds no vessel, and doesn't count toward a pace" with scenarios {
  log = """
    vessels A B C
    limits scale=10000
    2027-01-04 day {analysis} shared 100 A B
    2027-01-05 day {analysis} shared 0 A B C

    """
  stdout = """
    Estimated deposits in mg, as of 2027-01-05

    vessel       scale  silt  biofilm  combined
    A             2000  1000      500      3500
    B             2000  1000      500      3500
    C                0     0        0         0
    whole train   4000  2000     1000      7000

    No vessel is due for cleaning.

    Plan to 2027-01-15, if each vessel runs every day:
    A  due on 2027-01-09: scale (last fed 2027-01-04)
    B  due on 2027-01-09: scale (last fed 2027-01-04)
    C  never fed, so no forecast

    """
  expect_output("--plan 10", log, stdout)
}

test "a vessel whose part of a shared reading is 0 liters wasn't fed" with scenarios {
  log = """
    vessels A B C
    limits scale=5
    2027-01-04 day scale=1 silt=0 biofilm=0 shared 0.002 A B C

    """
  stdout = """
    Estimated deposits in mg, as of 2027-01-04

    vessel       scale  silt  biofilm  combined
    A                1     0        0         1
    B                1     0        0         1
    C                0     0        0         0
    whole train      2     0        0         2

    No vessel is due for cleaning.

    Plan to 2027-02-03, if each vessel runs every day:
    A  due on 2027-01-08: scale
    B  due on 2027-01-08: scale
    C  never fed, so no forecast

    """
  expect_output("--plan 30", log, stdout)
}

test "a shared line with a mistake is refused at its number" with scenarios {
  (lines, message) = each(
    ("{day} shared 600 A1 A2 A1", `line 2: "A1" is given twice`),
    (
      "{day} shared 600 A1 A2\n2027-01-05 day {analysis} shared A1 A2",
      `line 3: expected cubic meters, 0 or more, with up to 3 decimals, but found "A1"`,
    ),
    ("\n{day} shared 600", "line 3: expected at least one vessel"),
    ("{day} shared 600 A1 B1", `line 2: there's no vessel called "B1"`),
    ("{day} shared 0 A1 B1", `line 2: there's no vessel called "B1"`),
  )
  expect_refusal("vessels A1 A2\n{lines}\n", message)
}

// Forgotten readings

test "a forgotten reading is refused, though vessels have numbers for names" with scenarios {
  (train, lines, line_number, word) = each(
    ("101 102 103", "{day} shared 101 102 103", 3, "101"),
    ("101 102 103", "{day} shared 101 102 103 # and 101", 3, "101"),
    ("101 102 103", "{day} shared 103", 3, "103"),
    ("1.1 1.2 2.1 2.2", "{day} shared 400 1.1 1.2\n{day} shared 2.1 2.2", 4, "2.1"),
  )
  advice = "a true reading can be written another way, such as 600.0 for 600"
  expect_refusal(
    "vessels {train}\nlimits scale=8000\n{lines}\n",
    "line {line_number}: \"{word}\" names a vessel, so the reading may be missing; {advice}",
  )
}

test "a reading that's written another way isn't taken for a name" with scenarios {
  stdout = """
    Estimated deposits in mg, as of 2027-01-04

    vessel       scale  silt  biofilm  combined
    101              0     0        0         0
    102           2020  1010      505      3535
    103           2020  1010      505      3535
    whole train   4040  2020     1010      7070

    No vessel is due for cleaning.

    """
  log = "vessels 101 102 103\nlimits scale=8000\n{day} shared 101.0 102 103\n"
  expect_output("", log, stdout)
}

test "a reading may be the name of a vessel that its line goes on to name" with scenarios {
  stdout = """
    Estimated deposits in mg, as of 2027-01-04

    vessel       scale  silt  biofilm  combined
    101           2020  1010      505      3535
    102           2020  1010      505      3535
    103              0     0        0         0
    whole train   4040  2020     1010      7070

    No vessel is due for cleaning.

    Plan to 2027-02-03, if each vessel runs every day:
    101  due on 2027-01-07: scale
    102  due on 2027-01-07: scale
    103  never fed, so no forecast

    """
  log = "vessels 101 102 103\nlimits scale=8000\n{day} shared 101 {each("102 101", "101 102")}\n"
  expect_output("--plan 30", log, stdout)
}

test "a reading may be the name of a vessel that's added later" with scenarios {
  stdout = """
    Estimated deposits in mg, as of 2027-01-04

    vessel       scale   silt  biofilm  combined
    A            12000   6000     3000     21000
    B            12000   6000     3000     21000
    600              0      0        0         0
    whole train  24000  12000     6000     42000

    Due for cleaning, with the limits reached:
    A  scale
    B  scale

    """
  log = "vessels A B # area=37\nlimits scale=8000\n{day} shared 600 A B\nvessels 600\n"
  expect_output("", log, stdout)
}

// Plans

test "a plan counts a leap day, and doesn't round a pace" with scenarios {
  log = """
    vessels A B C D Long
    limits scale=100 combined=200
    2028-02-22 day scale=0.001 silt=0.001 biofilm=0 flows A=9 B=10 C=14 D=16 Long=10
    2028-02-23 day scale=0.001 silt=0.001 biofilm=0 flows A=10 B=10 C=14 D=17 Long=10
    2028-02-24 day scale=0.001 silt=0.001 biofilm=0 flows A=10 B=10 C=15 D=17 Long=10

    """
  stdout = """
    Estimated deposits in mg, as of 2028-02-24

    vessel       scale  silt  biofilm  combined
    A               29    29        0        58
    B               30    30        0        60
    C               43    43        0        86
    D               50    50        0       100
    Long            30    30        0        60
    whole train    182   182        0       364

    No vessel is due for cleaning.

    Plan to 2028-03-02, if each vessel runs every day:
    D     due on 2028-02-27: scale, combined
    C     due on 2028-02-28: scale, combined
    B     due on 2028-03-02: scale, combined
    Long  due on 2028-03-02: scale, combined
    A     not due by 2028-03-02

    """
  expect_output("--plan 7", log, stdout)
}

test "--recent counts dates, and not lines" with scenarios {
  log = """
    vessels A B C
    limits scale=50000
    2027-03-01 day scale=0.04 silt=0 biofilm=0 flows A=500 B=500 C=100
    2027-03-02 day scale=0.04 silt=0 biofilm=0 flows A=100 B=100 C=200
    2027-03-05 day scale=0.04 silt=0 biofilm=0 flows A=50 B=50 C=0
    2027-03-05 clean acid 50% scale A
    2027-03-05 swap B
    2027-03-05 day scale=0.04 silt=0 biofilm=0 flows A=100 B=100

    """
  stdout = """
    Estimated deposits in mg, as of 2027-03-05

    vessel       scale  silt  biofilm  combined
    A            10500     0        0     10500
    B             4000     0        0      4000
    C            12000     0        0     12000
    whole train  26500     0        0     26500

    No vessel is due for cleaning.

    Plan to 2027-05-04, if each vessel runs every day:
    C  due on 2027-03-12: scale (last fed 2027-03-02)
    A  due on 2027-03-13: scale
    B  due on 2027-03-15: scale

    """
  expect_output("--plan 60 --recent 2", log, stdout)
}

test "a pace goes by 14 dates unless --recent is given" with scenarios {
  log = """
    vessels A
    limits silt=100000
    2027-01-01 day scale=0 silt=0.01 biofilm=0 flows A=2000
    2027-01-02 day scale=0 silt=0.01 biofilm=0 flows A=800
    2027-01-03 day scale=0 silt=0.01 biofilm=0 flows A=100
    2027-01-04 day scale=0 silt=0.01 biofilm=0 flows A=100
    2027-01-05 day scale=0 silt=0.01 biofilm=0 flows A=100
    2027-01-06 day scale=0 silt=0.01 biofilm=0 flows A=100
    2027-01-07 day scale=0 silt=0.01 biofilm=0 flows A=100
    2027-01-08 day scale=0 silt=0.01 biofilm=0 flows A=100
    2027-01-09 day scale=0 silt=0.01 biofilm=0 flows A=100
    2027-01-10 day scale=0 silt=0.01 biofilm=0 flows A=100
    2027-01-11 day scale=0 silt=0.01 biofilm=0 flows A=100
    2027-01-12 day scale=0 silt=0.01 biofilm=0 flows A=100
    2027-01-13 day scale=0 silt=0.01 biofilm=0 flows A=100
    2027-01-14 day scale=0 silt=0.01 biofilm=0 flows A=100
    2027-01-15 day scale=0 silt=0.01 biofilm=0 flows A=100

    """
  stdout = """
    Estimated deposits in mg, as of 2027-01-15

    vessel       scale   silt  biofilm  combined
    A                0  41000        0     41000
    whole train      0  41000        0     41000

    No vessel is due for cleaning.

    Plan to 2028-01-15, if each vessel runs every day:
    A  due on 2027-02-24: silt

    """
  expect_output("--plan 365", log, stdout)
}

test "a vessel is due since its last break" with scenarios {
  log = """
    vessels A B C D
    limits scale=8000
    2027-01-04 day scale=0.04 silt=0.01 biofilm=0 flows A=100 B=300 C=400 D=10
    2027-01-05 day scale=0.04 silt=0.01 biofilm=0 flows A=50 B=100 C=100 D=10
    2027-01-06 clean alkaline 50% scale B C
    2027-01-06 clean alkaline 10% scale B
    2027-01-07 day scale=0.04 silt=0.01 biofilm=0 flows A=10 B=100 C=100 D=10
    limits silt=1600
    2027-01-09 day scale=0.04 silt=0.01 biofilm=0 flows A=10 B=10 C=10 D=10

    """
  stdout = """
    Estimated deposits in mg, as of 2027-01-09

    vessel       scale   silt  biofilm  combined
    A             6800   1700        0      8500
    B            11600   5100        0     16700
    C            14400   6100        0     20500
    D             1600    400        0      2000
    whole train  34400  13300        0     47700

    Due for cleaning, with the limits reached:
    A  silt
    B  scale, silt
    C  scale, silt

    Plan to 2027-01-19, if each vessel runs every day:
    C  due since 2027-01-04: scale, silt
    A  due since 2027-01-07: silt
    B  due since 2027-01-07: scale, silt
    D  not due by 2027-01-19

    """
  expect_output("--plan 10", log, stdout)
}

test "raising a limit and putting it back restarts only the vessels that fell under it"
    with scenarios {
  log = """
    vessels A B
    limits scale=8000
    2027-01-04 day {analysis} flows A=300 B=600
    2027-03-01 day {analysis} flows A=10 B=10
    limits scale=20000
    limits scale=8000

    """
  stdout = """
    Estimated deposits in mg, as of 2027-03-01

    vessel       scale   silt  biofilm  combined
    A            12400   6200     3100     21700
    B            24400  12200     6100     42700
    whole train  36800  18400     9200     64400

    Due for cleaning, with the limits reached:
    A  scale
    B  scale

    Plan to 2027-03-31, if each vessel runs every day:
    B  due since 2027-01-04: scale
    A  due since 2027-03-01: scale

    """
  expect_output("--plan 30", log, stdout)
}

test "a plan says when a vessel was last fed, or that it never was" with scenarios {
  log = """
    vessels Spare A B
    limits biofilm=9000
    2027-12-20 day scale=0.04 silt=0.02 biofilm=0 flows A=100 Spare=0
    2027-12-21 day {analysis} flows B=200
    2027-12-30 clean biocide 50% biofilm B

    """
  stdout = """
    Estimated deposits in mg, as of 2027-12-30

    vessel       scale  silt  biofilm  combined
    Spare            0     0        0         0
    A             4000  2000        0      6000
    B             8000  4000      500     12500
    whole train  12000  6000      500     18500

    No vessel is due for cleaning.

    Plan to 2037-12-27, if each vessel runs every day:
    B      due on 2028-01-04: biofilm (last fed 2027-12-21)
    A      not due by 2037-12-27 (last fed 2027-12-20)
    Spare  never fed, so no forecast

    """
  expect_output("--plan 3650", log, stdout)
}

test "a plan ends on 9999-12-31, and a vessel may be due on that day" with scenarios {
  log = """
    vessels A B
    limits scale=12000
    9999-12-29 day {analysis} flows A=100 B=99

    """
  stdout = """
    Estimated deposits in mg, as of 9999-12-29

    vessel       scale  silt  biofilm  combined
    A             4000  2000     1000      7000
    B             3960  1980      990      6930
    whole train   7960  3980     1990     13930

    No vessel is due for cleaning.

    Plan to 9999-12-31, if each vessel runs every day:
    A  due on 9999-12-31: scale
    B  not due by 9999-12-31

    """
  expect_output("--plan 3650", log, stdout)
}

test "a log with no limit has no plan" with scenarios {
  log = """
    vessels A
    2027-01-04 day {analysis} flows A=100

    """
  stdout = """
    Estimated deposits in mg, as of 2027-01-04

    vessel       scale  silt  biofilm  combined
    A             4000  2000     1000      7000
    whole train   4000  2000     1000      7000

    The log sets no limits, so it can't say which vessels are due.

    A plan needs a limit and an event.

    """
  expect_output("--plan 30", log, stdout)
}
