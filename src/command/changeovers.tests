// How the command bills the changeover after a visit.
import server/scenarios { CommandResult, run_command }
import ../helpers { with_changeover }
import ../main { file_with, printed, refused, run_billed, run_records, warning, with_tool }

test "a changeover is billed to the group that left, if the tariff has one" with scenarios {
  records = `
    "reservations": [
      {"id": "R1", "group": "Airfoils", "from": "2027-03-01T08:00", "to": "2027-03-01T12:00"}
    ],
    "occupancy": [
      {"group": "Airfoils", "from": "2027-03-01T08:00", "to": "2027-03-01T12:00"}
    ],
    "fan_runs": [
      {"from": "2027-03-01T09:00", "to": "2027-03-01T11:00"}
    ]
    `
  half_an_hour = """
    Airfoils               Hours    Rate   Amount
      Setup, staffed        2:00  200.00   400.00
      Running, staffed      2:00  500.00  1000.00
      Changeover, staffed   0:30  200.00   100.00
      Total                               1500.00

    """
  without = """
    Airfoils            Hours    Rate   Amount
      Setup, staffed     2:00  200.00   400.00
      Running, staffed   2:00  500.00  1000.00
      Total                            1400.00

    """
  with_tool(() => {
    expect run_command("-", input: with_changeover(file_with(records), "30"))
      == printed(half_an_hour)
    expect run_command("-", input: with_changeover(file_with(records), "0")) == printed(without)
    expect run_records(records) == printed(without)
  })
}

test "changeover lines come after the overruns and before the fees" with scenarios {
  records = `
    "reservations": [
      {"id": "R1", "group": "Airfoils", "from": "2027-03-01T08:00", "to": "2027-03-01T17:00"},
      {"id": "R2", "group": "Airfoils", "from": "2027-03-03T08:00", "to": "2027-03-03T10:00",
       "canceled_at": "2027-03-02T12:00"}
    ],
    "occupancy": [
      {"group": "Airfoils", "from": "2027-03-01T08:00", "to": "2027-03-01T17:40"}
    ]
    `
  expected = """
    Airfoils                                                Hours    Rate   Amount
      Setup, staffed                                         9:00  200.00  1800.00
      Overrun setup, staffed                                 0:40  200.00   133.33
      Changeover, staffed                                    0:20  200.00    66.67
      Changeover, unstaffed                                  0:25   20.00     8.33
      Canceled R2, 0 working days ahead, 100% fee, staffed   2:00  100.00   200.00
      Total                                                                2208.33

    """
  with_tool(() => {
    expect run_command("-", input: with_changeover(file_with(records), "45")) == printed(expected)
  })
}

test "the timeline shows a changeover" with scenarios {
  records = `
    "reservations": [
      {"id": "R1", "group": "Airfoils", "from": "2027-03-01T08:00", "to": "2027-03-01T17:40"}
    ],
    "occupancy": [
      {"group": "Airfoils", "from": "2027-03-01T08:00", "to": "2027-03-01T17:40"}
    ]
    `
  expected = """
    From              To                Hours  Staffing   Group     What
    2027-03-01 08:00  2027-03-01 17:40   9:40  staffed    Airfoils  Setup
    2027-03-01 17:40  2027-03-01 18:00   0:20  staffed    Airfoils  Changeover
    2027-03-01 18:00  2027-03-01 18:25   0:25  unstaffed  Airfoils  Changeover

    """
  with_tool(() => {
    expect run_command("--timeline -", input: with_changeover(file_with(records), "45"))
      == printed(expected)
  })
}

test "the timeline shows a late visit's changeover, cut by the fan and a fault" with scenarios {
  records = `
    "reservations": [
      {"id": "R1", "group": "Airfoils", "from": "2027-03-01T08:00", "to": "2027-03-01T11:00"},
      {"id": "R2", "group": "Bridges", "from": "2027-03-01T12:00", "to": "2027-03-01T14:00"}
    ],
    "occupancy": [
      {"group": "Airfoils", "from": "2027-03-01T08:00", "to": "2027-03-01T12:00"}
    ],
    "fan_runs": [
      {"from": "2027-03-01T11:00", "to": "2027-03-01T12:10"}
    ],
    "faults": [
      {"from": "2027-03-01T12:30", "to": "2027-03-01T12:45"}
    ]
    `
  expected = """
    From              To                Hours  Staffing  Group     What
    2027-03-01 08:00  2027-03-01 11:00   3:00  staffed   Airfoils  Setup
    2027-03-01 11:00  2027-03-01 12:00   1:00  staffed   Airfoils  Overrun running
    2027-03-01 12:00  2027-03-01 12:10   0:10  staffed   Airfoils  Changeover
                                                         Bridges   Displaced by another group (free)
                                                                   Fan on with nobody in the tunnel
    2027-03-01 12:10  2027-03-01 12:30   0:20  staffed   Airfoils  Changeover
                                                         Bridges   Displaced by another group (free)
    2027-03-01 12:30  2027-03-01 12:45   0:15  staffed   Bridges   Lost to a facility fault (free)
    2027-03-01 12:45  2027-03-01 13:00   0:15  staffed   Airfoils  Changeover
                                                         Bridges   Displaced by another group (free)
    2027-03-01 13:00  2027-03-01 14:00   1:00  staffed   Bridges   Idle

    """
  file = with_changeover(file_with(records), "60")
  with_tool(() => {
    expect run_command("--timeline -", input: file) == printed(expected)
  })
}

test "a visit has one changeover, and a no-show has none" with scenarios {
  records = `
    "reservations": [
      {"id": "R1", "group": "Airfoils", "from": "2027-03-01T08:00", "to": "2027-03-01T14:00"},
      {"id": "R2", "group": "Airfoils", "from": "2027-03-02T08:00", "to": "2027-03-02T09:00"},
      {"id": "R3", "group": "Bridges", "from": "2027-03-03T08:00", "to": "2027-03-03T10:00"}
    ],
    "occupancy": [
      {"group": "Airfoils", "from": "2027-03-01T08:00", "to": "2027-03-01T10:00"},
      {"group": "Airfoils", "from": "2027-03-01T10:00", "to": "2027-03-01T12:00"},
      {"group": "Airfoils", "from": "2027-03-01T11:00", "to": "2027-03-01T14:00"},
      {"group": "Airfoils", "from": "2027-03-02T08:00", "to": "2027-03-02T09:00"}
    ]
    `
  expected = """
    Airfoils               Hours    Rate   Amount
      Setup, staffed        7:00  200.00  1400.00
      Changeover, staffed   0:40  200.00   133.33
      Total                               1533.33

    Bridges                Hours    Rate   Amount
      Idle, staffed         2:00  100.00   200.00
      Total                                200.00

    """
  with_tool(() => {
    expect run_command("-", input: with_changeover(file_with(records), "20")) == printed(expected)
  })
}

test "a changeover may last a day, at the setup rate even with the fan on" with scenarios {
  records = `
    "reservations": [
      {"id": "R1", "group": "Airfoils", "from": "2027-03-05T08:00", "to": "2027-03-05T16:00"}
    ],
    "occupancy": [
      {"group": "Airfoils", "from": "2027-03-05T08:00", "to": "2027-03-05T16:00"}
    ],
    "fan_runs": [
      {"from": "2027-03-05T15:00", "to": "2027-03-05T16:30"}
    ]
    `
  expected = """
    Airfoils                 Hours    Rate   Amount
      Setup, staffed          7:00  200.00  1400.00
      Running, staffed        1:00  500.00   500.00
      Changeover, staffed     2:00  200.00   400.00
      Changeover, unstaffed  22:00   20.00   440.00
      Total                                 2740.00

    """
  with_tool(() => {
    expect run_command("-", input: with_changeover(file_with(records), "1440"))
      == CommandResult { stdout: expected, stderr: warning("0:30", "2027-03-05 16:00") }
    expect run_command("-", input: with_changeover(file_with(records), "1441"))
      == refused("tariff.changeover_minutes: must be 0 to 1440")
  })
}

test "a changeover is in a month's CSV, and in its corrections" with scenarios {
  reservations = `
    "reservations": [
      {"id": "R1", "group": "Bridges", "from": "2027-03-30T08:00", "to": "2027-03-30T10:00"},
      {"id": "R2", "group": "Airfoils", "from": "2027-04-01T08:00", "to": "2027-04-01T09:00"}
    ]
    `
  stays = `
    "occupancy": [
      {"group": "Bridges", "from": "2027-03-30T08:00", "to": "2027-03-30T10:00"},
      {"group": "Airfoils", "from": "2027-04-01T08:00", "to": "2027-04-01T09:00"}
    ]
    `
  expected = """
    month,group,item,minutes,rate,amount
    2027-04,Airfoils,"Setup, staffed",60,200.00,200.00
    2027-04,Airfoils,"Changeover, staffed",30,200.00,100.00
    2027-04,Bridges,Correction for 2027-03,,,300.00

    """
  today = with_changeover(file_with("{reservations}, {stays}"), "30")
  billed = with_changeover(file_with(reservations), "30")
  with_tool(() => {
    expect run_billed("--month 2027-04 --csv", today, billed) == printed(expected)
  })
}

test "a group that overruns pays for the next one's wait" with scenarios {
  records = `
    "reservations": [
      {"id": "R1", "group": "Airfoils", "from": "2027-03-01T08:00", "to": "2027-03-01T11:00"},
      {"id": "R2", "group": "Bridges", "from": "2027-03-01T12:00", "to": "2027-03-01T16:00"}
    ],
    "occupancy": [
      {"group": "Airfoils", "from": "2027-03-01T08:00", "to": "2027-03-01T12:00"},
      {"group": "Bridges", "from": "2027-03-01T13:00", "to": "2027-03-01T16:00"}
    ]
    `
  expected = """
    Airfoils                      Hours    Rate   Amount
      Setup, staffed               3:00  200.00   600.00
      Overrun setup, staffed       1:00  200.00   200.00
      Changeover, staffed          1:00  200.00   200.00
      Total                                      1000.00

    Bridges                       Hours    Rate   Amount
      Setup, staffed               3:00  200.00   600.00
      Changeover, staffed          1:00  200.00   200.00
      Displaced by another group   1:00             free
      Total                                       800.00

    """
  shown = """
    From              To                Hours  Staffing  Group     What
    2027-03-01 08:00  2027-03-01 11:00   3:00  staffed   Airfoils  Setup
    2027-03-01 11:00  2027-03-01 12:00   1:00  staffed   Airfoils  Overrun setup
    2027-03-01 12:00  2027-03-01 13:00   1:00  staffed   Airfoils  Changeover
                                                         Bridges   Displaced by another group (free)
    2027-03-01 13:00  2027-03-01 16:00   3:00  staffed   Bridges   Setup
    2027-03-01 16:00  2027-03-01 17:00   1:00  staffed   Bridges   Changeover

    """
  with_tool(() => {
    expect run_command("-", input: with_changeover(file_with(records), "60")) == printed(expected)
    expect run_command("--timeline -", input: with_changeover(file_with(records), "60"))
      == printed(shown)
  })
}

// Day by day, a visit ends on time, in canceled time, a minute late, and with no reservation.
test "only a visit that ends outside its reservations displaces the holder" with scenarios {
  records = `
    "reservations": [
      {"id": "R1", "group": "Airfoils", "from": "2027-03-01T08:00", "to": "2027-03-01T12:00"},
      {"id": "R2", "group": "Bridges", "from": "2027-03-01T12:00", "to": "2027-03-01T14:00"},
      {"id": "R3", "group": "Airfoils", "from": "2027-03-02T08:00", "to": "2027-03-02T12:00",
       "canceled_at": "2027-03-02T11:00"},
      {"id": "R4", "group": "Bridges", "from": "2027-03-02T12:00", "to": "2027-03-02T13:00"},
      {"id": "R5", "group": "Airfoils", "from": "2027-03-03T08:00", "to": "2027-03-03T12:00"},
      {"id": "R6", "group": "Bridges", "from": "2027-03-03T12:00", "to": "2027-03-03T14:00"},
      {"id": "R7", "group": "Bridges", "from": "2027-03-04T08:00", "to": "2027-03-04T12:00"}
    ],
    "occupancy": [
      {"group": "Airfoils", "from": "2027-03-01T08:00", "to": "2027-03-01T12:00"},
      {"group": "Airfoils", "from": "2027-03-02T08:00", "to": "2027-03-02T12:00"},
      {"group": "Airfoils", "from": "2027-03-03T08:00", "to": "2027-03-03T12:01"},
      {"group": "Bridges", "from": "2027-03-03T12:46", "to": "2027-03-03T14:00"},
      {"group": "Bridges", "from": "2027-03-04T08:00", "to": "2027-03-04T09:00"},
      {"group": "Cycling", "from": "2027-03-04T09:00", "to": "2027-03-04T09:15"}
    ],
    "faults": [
      {"from": "2027-03-03T12:10", "to": "2027-03-03T12:25"}
    ]
    `
  expected = """
    Airfoils                      Hours    Rate   Amount
      Setup, staffed              11:00  200.00  2200.00
      Overrun setup, staffed       1:01  200.00   203.33
      Changeover, staffed          0:30  200.00   100.00
      Canceled R3, filled again    1:00             free
      Total                                      2503.33

    Bridges                       Hours    Rate   Amount
      Setup, staffed               2:14  200.00   446.67
      Idle, staffed                4:45  100.00   475.00
      Changeover, staffed          1:00  200.00   200.00
      Lost to a facility fault     0:15             free
      Displaced by another group   1:46             free
      Total                                      1121.67

    Cycling                       Hours    Rate   Amount
      Overrun setup, staffed       0:15  200.00    50.00
      Changeover, staffed          1:00  200.00   200.00
      Total                                       250.00

    """
  with_tool(() => {
    expect run_command("-", input: with_changeover(file_with(records), "60")) == printed(expected)
  })
}
