// The command's warning that the fan ran with nobody in the tunnel.
import time
import server/scenarios { CommandResult, run_command }
import ../bills
import ../helpers { example, read_timeline, with_changeover }
import ../ledger
import ../main { file_with, printed, refused, run_billed, warning, with_tool }
import ../report
import ../spans
import ../worlds { draw_world }

const lone_run = `"fan_runs": [{"from": "2027-10-31T02:30+01:00", "to": "2027-11-01T00:05"}]`

fn without_last_stay() -> Text {
  stay = `{"group": "Bridges", "from": "2027-03-04T08:00", "to": "2027-03-04T15:00"}`
  example.utf8_lossy().replace(",\n    {stay}", "")
}

// Returns what to warn of, by adding up the rows of a printed timeline.
fn warning_by(timeline: Str) -> Text {
  marked = read_timeline(timeline).filter(stretch => stretch.is_unattended)
  first = marked.first() else return ""
  total = marked.sum(stretch => stretch.minutes)
  warning("{total / 60}:{(total % 60).zero_pad(2)}", first.from)
}

test "the timeline shows a fan run that nobody was in the tunnel for" with scenarios {
  with_tool(() => {
    shown = run_command("--timeline -", input: example.replace("04T14:00", "04T16:00")).stdout
    expect shown.count("Fan on with nobody in the tunnel") == 1
  })
}

test "a missing stay is billed as written, with a warning" with scenarios {
  with_tool(() => {
    result = run_command("-", input: without_last_stay())
    expect result.exit_code == 0 and result.stdout.contains("3700.00")
    expect result.stderr == warning("5:00", "2027-03-04 09:00")
  })
}

test "a month's warning counts just its minutes, and goes with the CSV" with scenarios {
  runs = `
    "fan_runs": [
      {"from": "2027-03-31T23:30", "to": "2027-04-01T02:00"},
      {"from": "2027-02-26T09:00", "to": "2027-02-26T10:00"},
    `
  expected = """
    month,group,item,minutes,rate,amount
    2027-03,Airfoils,"Setup, staffed",420,200.00,1400.00
    2027-03,Airfoils,"Setup, unstaffed",720,20.00,240.00
    2027-03,Airfoils,"Running, staffed",600,500.00,5000.00
    2027-03,Airfoils,"Running, unstaffed",120,350.00,700.00
    2027-03,Airfoils,"Overrun setup, staffed",45,200.00,150.00
    2027-03,Airfoils,"Overrun setup, unstaffed",840,20.00,280.00
    2027-03,Airfoils,"Overrun running, staffed",105,500.00,875.00
    2027-03,Bridges,"Setup, staffed",210,200.00,700.00
    2027-03,Bridges,"Running, staffed",240,500.00,2000.00
    2027-03,Bridges,"Idle, staffed",600,100.00,1000.00
    2027-03,Cycling,"Canceled R3, 4 working days ahead, 50% fee, staffed",600,100.00,500.00
    2027-03,Cycling,"Canceled R3, 4 working days ahead, 50% fee, unstaffed",840,10.00,70.00

    """
  file = without_last_stay().replace(`"fan_runs": [`, runs)
  with_tool(() => {
    expect run_command("--month 2027-03 --csv -", input: file)
      == CommandResult { stdout: expected, stderr: warning("5:30", "2027-03-04 09:00") }
  })
}

test "a run in a changeover is warned of in the month that it reaches" with scenarios {
  records = `
    "reservations": [
      {"id": "R1", "group": "Airfoils", "from": "2027-03-31T20:00", "to": "2027-03-31T23:30"}
    ],
    "occupancy": [
      {"group": "Airfoils", "from": "2027-03-31T20:00", "to": "2027-03-31T23:30"}
    ],
    "fan_runs": [
      {"from": "2027-03-31T23:00", "to": "2027-04-01T00:20"}
    ]
    `
  expected = """
    Bills for 2027-04

    Airfoils                 Hours   Rate  Amount
      Changeover, unstaffed   1:00  20.00   20.00
      Total                                 20.00

    """
  file = with_changeover(file_with(records), "90")
  with_tool(() => {
    expect run_command("--month 2027-04 -", input: file)
      == CommandResult { stdout: expected, stderr: warning("0:20", "2027-04-01 00:00") }
  })
}

test "a run is warned of with no bills, in a fault, and in each of its months" with scenarios {
  faults = each("", `{"from": "2027-10-31T00:00", "to": "2027-11-02T00:00"}`)
  file = file_with("{lone_run}, \"faults\": [{faults}]")
  with_tool(() => {
    expect run_command("-", input: file)
      == CommandResult { stderr: warning("21:35", "2027-10-31 02:30+01:00") }
    expect run_command("--month 2027-10 -", input: file).stderr
      == warning("21:30", "2027-10-31 02:30+01:00")
    expect run_command("--month 2027-11 -", input: file).stderr
      == warning("0:05", "2027-11-01 00:00")
    expect run_command("--month 2027-12 -", input: file) == printed("Bills for 2027-12\n")
  })
}

test "OLD is never warned of, and a refusal of either file has no warning" with scenarios {
  (whole, missing) = (example.utf8_lossy(), without_last_stay())
  with_tool(() => {
    expect run_billed("--month 2027-03", whole, missing).stderr == ""
    expect run_billed("--month 2027-04", missing, whole).stderr == ""
    expect run_billed("--month 2027-03", missing, missing).stderr
      == warning("5:00", "2027-03-04 09:00")
    expect run_billed("--month 2027-03", missing, "[]")
      == refused("old.json: the records must be an object")
    expect run_command("-", input: missing.replace("500", "90000000000000000"))
      == refused("the bill for Airfoils is too large to add up")
  })
}

test "the warning has just what the timeline marks, and changes no bill or exit code" (seed: u64)
    with scenarios {
  set_time_limit(120s)
  world = draw_world(seed)
  month = time.date(spans.moment(world.middle)).year_month()
  monthly = ledger.of(world.records()).bills(month)
  outputs: List<(Text, Text, Text)> = [
    ("", "-", report.bills_text(bills.of(world.records()))),
    ("", "--month {month} -", report.month_text(month, monthly)),
    ("--csv ", "--month {month} -", report.csv_text(month, monthly)),
  ]
  with_tool(() => {
    for (form, command, stdout) in outputs {
      shown = run_command("--timeline {command}", input: world.json())
      expect shown.exit_code == 0 and shown.stderr == ""
      expect run_command(form + command, input: world.json())
        == CommandResult { stdout, stderr: warning_by(shown.stdout) }
    }
  })
}
