// What the command says of a file that it can't bill.
import server/scenarios { CommandResult, run_command }
import ../helpers { example, with_changeover }
import ../main { printed, refused, run_changed, run_records, with_tool }

// Runs the example with a changeover, with Bridges renamed, and another name on its last stay.
fn run_renamed(name: Str, last: Str) -> CommandResult {
  stay = `", "from": "2027-03-04T08:00", "to": "2027-03-04T15:00"`
  file =
    with_changeover(example, "30").replace("Bridges", name).replace("{name}{stay}", "{last}{stay}")
  run_command("-", input: file)
}

test "records that can't be billed get a reason and no bills" with scenarios {
  with_tool(() => {
    expect run_changed(`"to": "2027-03-03T10:30"`, `"to": "2027-03-03T10:31"`)
      == refused("Airfoils and Bridges are both in the tunnel at 2027-03-03 10:30")
    expect run_changed("2027-02-25T15:00", "2027-03-04T09:00")
      == refused("Cycling and Bridges both have the tunnel reserved at 2027-03-04 08:00")
    expect run_changed("500", "90000000000000000")
      == refused("the bill for Airfoils is too large to add up")
    expect run_changed("02T17:00", "02T13:00") == refused("faults[0].to: must be after from")
    expect run_command("-", input: "[]") == refused("the records must be an object")
  })
}

test "the earliest clash is reported, whatever its kind" with scenarios {
  records = `
    "reservations": [
      {"id": "R1", "group": "Airfoils", "from": "2027-03-02T08:00", "to": "2027-03-02T12:00"},
      {"id": "R2", "group": "Bridges", "from": "2027-03-02T11:00", "to": "2027-03-02T14:00"}
    ],
    "occupancy": [
      {"group": "Airfoils", "from": "2027-03-01T08:00", "to": "2027-03-01T12:01"},
      {"group": "Cycling", "from": "2027-03-01T12:00", "to": "2027-03-01T14:00"}
    ]
    `
  with_tool(() => {
    expect run_records(records)
      == refused("Airfoils and Cycling are both in the tunnel at 2027-03-01 12:00")
  })
}

test "a mistake or a clash in another month still refuses the file" with scenarios {
  command = each("--month 2027-02 -", "--month 2027-04 -", "--timeline --month 2027-02 -")
  with_tool(() => {
    expect run_command(command, input: example.replace("2027-02-25T15:00", "2027-03-04T09:00"))
      == refused("Cycling and Bridges both have the tunnel reserved at 2027-03-04 08:00")
    expect run_command(command, input: example.replace("02T17:00", "02T13:00"))
      == refused("faults[0].to: must be after from")
  })
}

test "a mistyped year gets a reason and no bills" with scenarios {
  with_tool(() => {
    expect run_changed("2027-03-01T20:00", "2028-03-01T20:00")
      == refused("fan_runs[0].to: must be at most 360 days after from")
    expect run_changed(
      `"2027-03-04T08:00", "to": "2027-03-04T15:00"`,
      `"9027-03-04T08:00", "to": "9027-03-04T15:00"`,
    ) == refused("occupancy[2].from: must be in the years 1900 to 2199")
    expect run_changed("2027-02-25", "0027-02-25")
      == refused("reservations[2].canceled_at: must be in the years 1900 to 2199")
  })
}

test "a year with five digits is refused for its year" with scenarios {
  with_tool(() => {
    expect run_changed("2027-03-04T15:00", "20277-03-04T15:00")
      == refused("occupancy[2].to: must be in the years 1900 to 2199")
  })
}

test "a file at the limits is billed" with scenarios {
  records = `
    "occupancy": [
      {"group": "Airfoils", "from": "1900-01-01T00:00", "to": "1900-01-01T01:00"},
      {"group": "Airfoils", "from": "2199-12-31T22:59", "to": "2199-12-31T23:59"},
      {"group": "Bridges", "from": "2027-12-27T08:00", "to": "2027-12-27T12:00"}
    ],
    "faults": [{"from": "2027-01-01T10:00", "to": "2027-12-27T10:00"}]
    `
  expected = """
    Airfoils                    Hours    Rate  Amount
      Overrun setup, unstaffed   2:00   20.00   40.00
      Total                                     40.00

    Bridges                     Hours    Rate  Amount
      Overrun setup, staffed     2:00  200.00  400.00
      Lost to a facility fault   2:00            free
      Total                                    400.00

    """
  with_tool(() => { expect run_records(records) == printed(expected) })
}

test "a time with 60 seconds gets a reason and no bills" with scenarios {
  with_tool(() => {
    expect run_changed("02T17:00", "02T17:00:60") == refused("faults[0].to: must be a whole minute")
  })
}

test "a shift can't close a ten-thousandth of a second past the minute" with scenarios {
  with_tool(() => {
    expect run_changed(`"18:00"`, `"18:00:00.0001"`)
      == refused("staffing.closes: must be a whole minute")
  })
}

test "a range of hours isn't read as a time with an offset" with scenarios {
  with_tool(() => {
    expect run_changed("03-04T15:00", "03-04T15:00-18:00")
      == refused("occupancy[2].to: must have an offset from -12:00 to +14:00")
  })
}

test "a control character doesn't make a second group" with scenarios {
  reason = `is spelled "Bridges" elsewhere, with other spaces or unseen characters`
  with_tool(() => {
    expect run_renamed("Bridges", `Bridges\u007f`) == refused("occupancy[2].group: {reason}")
  })
}

test "a Turkish name in capitals doesn't make a second group" with scenarios {
  (name, capitals) = each(("Akış", "AKIŞ"), ("İzmir", "İZMİR"), ("Bridges", "BRIDGES"))
  with_tool(() => {
    expect run_renamed(name, capitals)
      == refused("occupancy[2].group: is spelled \"{name}\" elsewhere")
  })
}
