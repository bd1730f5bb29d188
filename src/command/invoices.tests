// The command with --month, --billed and --csv.
import server/scenarios { run_command }
import ../helpers { example }
import ../main { file_with, printed, refused, run_billed, with_tool }

const easter = `
  "reservations": [
    {"id": "R1", "group": "Airfoils", "from": "2027-03-27T08:00", "to": "2027-04-06T18:00",
     "canceled_at": "2027-03-31T12:00"},
    {"id": "R2", "group": "Bridges", "from": "2027-04-01T08:00", "to": "2027-04-01T18:00"},
    {"id": "R3", "group": "Cycling", "from": "2027-03-22T08:00", "to": "2027-03-22T18:00",
     "canceled_at": "2027-02-01T09:00"}
  ],
  "occupancy": [
    {"group": "Airfoils", "from": "2027-03-27T08:00", "to": "2027-03-31T12:00"},
    {"group": "Bridges", "from": "2027-04-01T08:00", "to": "2027-04-01T18:00"}
  ],
  "fan_runs": [
    {"from": "2027-03-30T09:00", "to": "2027-03-30T17:00"},
    {"from": "2027-04-01T10:00", "to": "2027-04-01T16:00"}
  ],
  "faults": [
    {"from": "2027-03-31T23:00", "to": "2027-04-01T02:00"}
  ]
  `

const invoiced = `
  "reservations": [
    {"id": "R1", "group": "Airfoils", "from": "2027-02-22T08:00", "to": "2027-02-22T18:00"},
    {"id": "R2", "group": "Airfoils", "from": "2027-03-31T08:00", "to": "2027-04-01T18:00"},
    {"id": "R3", "group": "Bridges", "from": "2027-03-10T08:00", "to": "2027-03-10T18:00"},
    {"id": "R4", "group": "Bridges", "from": "2027-05-03T08:00", "to": "2027-05-03T18:00"},
    {"id": "R5", "group": "Cycling", "from": "2027-03-15T08:00", "to": "2027-03-15T18:00",
     "canceled_at": "2027-03-12T12:00"}
  ],
  "occupancy": [
    {"group": "Airfoils", "from": "2027-02-22T08:00", "to": "2027-02-22T18:00"},
    {"group": "Airfoils", "from": "2027-03-31T08:00", "to": "2027-04-01T09:00"},
    {"group": "Bridges", "from": "2027-03-10T08:00", "to": "2027-03-10T18:00"},
    {"group": "Eagles", "from": "2027-03-17T08:00", "to": "2027-03-17T09:00"}
  ],
  "fan_runs": [
    {"from": "2027-02-22T09:00", "to": "2027-02-22T12:00"},
    {"from": "2027-03-10T09:00", "to": "2027-03-10T11:00"},
    {"from": "2027-03-31T23:59", "to": "2027-04-01T00:01"}
  ]
  `

const revised = `
  "reservations": [
    {"id": "R1", "group": "Airfoils", "from": "2027-02-22T08:00", "to": "2027-02-22T18:00"},
    {"id": "R2", "group": "Airfoils", "from": "2027-03-31T08:00", "to": "2027-04-01T18:00"},
    {"id": "R3", "group": "Bridges", "from": "2027-03-10T08:00", "to": "2027-03-10T18:00"},
    {"id": "R5", "group": "Cycling", "from": "2027-03-15T08:00", "to": "2027-03-15T18:00",
     "canceled_at": "2027-03-12T12:00"}
  ],
  "occupancy": [
    {"group": "Airfoils", "from": "2027-02-22T08:00", "to": "2027-02-22T18:00"},
    {"group": "Airfoils", "from": "2027-03-31T08:00", "to": "2027-04-01T18:00"},
    {"group": "Bridges", "from": "2027-03-10T08:00", "to": "2027-03-10T18:00"},
    {"group": "Drones \"X\", Inc", "from": "2027-03-17T08:00", "to": "2027-03-17T09:00"},
    {"group": "Drones \"X\", Inc", "from": "2027-03-15T08:00", "to": "2027-03-15T12:00"}
  ],
  "fan_runs": [
    {"from": "2027-02-22T09:00", "to": "2027-02-22T13:00"},
    {"from": "2027-03-10T13:00", "to": "2027-03-10T15:00"},
    {"from": "2027-03-31T23:59", "to": "2027-04-01T00:01"}
  ],
  "faults": [
    {"from": "2027-03-31T14:00", "to": "2027-03-31T17:00"},
    {"from": "2027-04-01T10:00", "to": "2027-04-01T11:00"}
  ]
  `

// Returns each kind of file that's refused, with its reason.
fn each_refusal() -> (Text, Str) {
  (before, after, reason) = each(
    ("02T17:00", "02T13:00", "faults[0].to: must be after from"),
    ("500", "90000000000000000", "the bill for Airfoils is too large to add up"),
    (
      "2027-02-25T15:00",
      "2027-03-04T09:00",
      "Cycling and Bridges both have the tunnel reserved at 2027-03-04 08:00",
    ),
  )
  (example.utf8_lossy().replace(before, after), reason)
}

test "a month's bills have just its minutes, in the words of the whole file's" with scenarios {
  march = """
    Bills for 2027-03

    Airfoils                                                  Hours    Rate   Amount
      Setup, staffed                                           6:00  200.00  1200.00
      Setup, unstaffed                                        85:00   20.00  1700.00
      Running, staffed                                         8:00  500.00  4000.00
      Canceled R1, 0 working days ahead, 100% fee, staffed     6:00  100.00   600.00
      Canceled R1, 0 working days ahead, 100% fee, unstaffed   5:00   10.00    50.00
      Lost to a facility fault                                 1:00             free
      Total                                                                  7550.00

    Cycling                                                   Hours    Rate   Amount
      Canceled R3, 34 working days ahead                      10:00             free
      Total                                                                     0.00

    """
  april = """
    Bills for 2027-04

    Airfoils                                                  Hours    Rate   Amount
      Canceled R1, 0 working days ahead, 100% fee, staffed    10:00  100.00  1000.00
      Canceled R1, 0 working days ahead, 100% fee, unstaffed  20:00   10.00   200.00
      Canceled R1, 2 working days ahead, 50% fee, staffed     20:00  100.00  1000.00
      Canceled R1, 2 working days ahead, 50% fee, unstaffed   76:00   10.00   380.00
      Lost to a facility fault                                 2:00             free
      Canceled R1, filled again                               10:00             free
      Total                                                                  2580.00

    Bridges                                                   Hours    Rate   Amount
      Setup, staffed                                           4:00  200.00   800.00
      Running, staffed                                         6:00  500.00  3000.00
      Total                                                                  3800.00

    """
  with_tool(() => {
    expect run_command("--month 2027-03 -", input: file_with(easter)) == printed(march)
    expect run_command("--month 2027-04 -", input: file_with(easter)) == printed(april)
  })
}

test "a month with no bills has just its heading" with scenarios {
  records = `"occupancy": [{"group": "A", "from": "2027-03-31T20:00", "to": "2027-04-01T00:00"}]`
  month = each("1900-01", "2027-04", "2199-12")
  with_tool(() => {
    expect run_command("--month {month} -", input: file_with(records))
      == printed("Bills for {month}\n")
  })
}

test "a month's timeline starts at the first of two midnights" with scenarios {
  records = `
    "occupancy": [{"group": "Airfoils", "from": "2020-10-31T22:00", "to": "2020-11-01T03:00"}]
    `
  file = file_with(records).replace("Europe/Berlin", "America/Havana")
  expected = """
    From                    To                Hours  Staffing   Group     What
    2020-11-01 00:00-04:00  2020-11-01 03:00   4:00  unstaffed  Airfoils  Overrun setup

    """
  with_tool(() => {
    expect run_command("--timeline --month 2020-11 -", input: file) == printed(expected)
    expect run_command("--timeline --month 2020-12 -", input: file)
      == printed("From  To  Hours  Staffing  Group  What\n")
  })
}

test "changes to earlier months are corrected, and either file may be standard input"
    with scenarios {
  expected = """
    Bills for 2027-04

    Airfoils                    Hours    Rate   Amount
      Setup, staffed             9:00  200.00  1800.00
      Setup, unstaffed           7:59   20.00   159.67
      Running, unstaffed         0:01  350.00     5.83
      Lost to a facility fault   1:00             free
      Correction for 2027-02                    300.00
      Correction for 2027-03                   -600.00
      Total                                    1665.50

    Cycling                     Hours    Rate   Amount
      Correction for 2027-03                   -400.00
      Total                                    -400.00

    Drones "X", Inc             Hours    Rate   Amount
      Correction for 2027-03                   1000.00
      Total                                    1000.00

    Eagles                      Hours    Rate   Amount
      Correction for 2027-03                   -200.00
      Total                                    -200.00

    """
  (today, billed) = (file_with(revised), file_with(invoiced))
  with_tool(() => {
    expect run_billed("--month 2027-04", today, billed) == printed(expected)
    expect run_command("--month 2027-04 --billed - records.json", input: billed)
      == printed(expected)
    expect run_command("--month 2027-04 --billed old.json -", input: today) == printed(expected)
  })
}

test "a new holiday shortens the notice that was given, and corrects its month" with scenarios {
  records = `
    "reservations": [
      {"id": "R1", "group": "Airfoils", "from": "2027-03-01T08:00", "to": "2027-03-01T18:00",
       "canceled_at": "2027-02-15T07:00"}
    ]
    `
  expected = """
    Bills for 2027-04

    Airfoils                  Hours  Rate  Amount
      Correction for 2027-03               500.00
      Total                                500.00

    """
  billed = file_with(records)
  today = billed.replace(`"holidays": [`, `"holidays": ["2027-02-26", `)
  with_tool(() => {
    expect run_billed("--month 2027-04", today, billed) == printed(expected)
  })
}

test "the CSV has a row for each charged line and correction" with scenarios {
  expected = """
    month,group,item,minutes,rate,amount
    2027-04,Airfoils,"Setup, staffed",540,200.00,1800.00
    2027-04,Airfoils,"Setup, unstaffed",479,20.00,159.67
    2027-04,Airfoils,"Running, unstaffed",1,350.00,5.83
    2027-04,Airfoils,Correction for 2027-02,,,300.00
    2027-04,Airfoils,Correction for 2027-03,,,-600.00
    2027-04,Cycling,Correction for 2027-03,,,-400.00
    2027-04,"Drones ""X"", Inc",Correction for 2027-03,,,1000.00
    2027-04,Eagles,Correction for 2027-03,,,-200.00

    """
  with_tool(() => {
    expect run_billed("--month 2027-04 --csv", file_with(revised), file_with(invoiced))
      == printed(expected)
    expect run_command("--month 2027-04 --csv -", input: example)
      == printed("month,group,item,minutes,rate,amount\n")
  })
}

test "a clash in a later month refuses OLD, by its own clocks" with scenarios {
  records = `
    "reservations": [
      {"id": "R1", "group": "Airfoils", "from": "2027-06-01T08:00", "to": "2027-06-01T18:00"},
      {"id": "R2", "group": "Bridges", "from": "2027-06-01T12:00", "to": "2027-06-01T18:00"}
    ]
    `
  today = file_with(revised).replace("Europe/Berlin", each("Europe/Berlin", "Asia/Tokyo"))
  with_tool(() => {
    expect run_billed("--month 2027-04", today, file_with(records))
      == refused("old.json: Airfoils and Bridges both have the tunnel reserved at 2027-06-01 12:00")
  })
}

test "OLD is refused under its name, unless today's file is refused too" with scenarios {
  (today, reason) = each_refusal()
  (billed, billed_reason) = each_refusal()
  with_tool(() => {
    expect run_billed("--month 2027-04", example.utf8_lossy(), billed)
      == refused("old.json: {billed_reason}")
    expect run_billed("--month 2027-04", today, billed) == refused(reason)
  })
}
