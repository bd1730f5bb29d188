// How the command bills canceled time.
import server/scenarios
import ../main { printed, run_records, with_tool }

test "a group that hands back the rest pays less for the later days" with scenarios {
  records = `
    "reservations": [
      {"id": "R1", "group": "Airfoils", "from": "2027-03-01T08:00", "to": "2027-03-19T18:00",
       "canceled_at": "2027-03-03T12:00"}
    ]
    `
  expected = """
    Airfoils                                                   Hours    Rate    Amount
      Idle, staffed                                            24:00  100.00   2400.00
      Idle, unstaffed                                          28:00   10.00    280.00
      Canceled R1, 0 working days ahead, 100% fee, staffed     26:00  100.00   2600.00
      Canceled R1, 0 working days ahead, 100% fee, unstaffed   28:00   10.00    280.00
      Canceled R1, 2 working days ahead, 50% fee, staffed      80:00  100.00   4000.00
      Canceled R1, 2 working days ahead, 50% fee, unstaffed   208:00   10.00   1040.00
      Canceled R1, 10 working days ahead                       48:00              free
      Total                                                                   10600.00

    """
  with_tool(() => { expect run_records(records) == printed(expected) })
}

test "a part has the notice of its first minute, even one that's filled or in a fault"
    with scenarios {
  records = `
    "reservations": [
      {"id": "R1", "group": "Airfoils", "from": "2027-03-22T08:00", "to": "2027-04-09T18:00",
       "canceled_at": "2027-03-19T12:00"},
      {"id": "R2", "group": "Bridges", "from": "2027-03-23T16:00", "to": "2027-03-24T10:00"},
      {"id": "R3", "group": "Bridges", "from": "2027-04-08T08:00", "to": "2027-04-08T12:00"}
    ],
    "faults": [
      {"from": "2027-03-30T08:00", "to": "2027-03-30T11:00"}
    ]
    `
  expected = """
    Airfoils                                                   Hours    Rate   Amount
      Canceled R1, 0 working days ahead, 100% fee, staffed     18:00  100.00  1800.00
      Canceled R1, 0 working days ahead, 100% fee, unstaffed   14:00   10.00   140.00
      Canceled R1, 2 working days ahead, 50% fee, staffed      75:00  100.00  3750.00
      Canceled R1, 2 working days ahead, 50% fee, unstaffed   241:00   10.00  1205.00
      Lost to a facility fault                                  3:00             free
      Canceled R1, filled again                                18:00             free
      Canceled R1, 10 working days ahead                       72:00             free
      Total                                                                   6895.00

    Bridges                                                    Hours    Rate   Amount
      Idle, staffed                                             8:00  100.00   800.00
      Idle, unstaffed                                          14:00   10.00   140.00
      Total                                                                    940.00

    """
  with_tool(() => { expect run_records(records) == printed(expected) })
}

test "tiers with one percent make one part, and so does all the time with no fee" with scenarios {
  fees = `
    {"notice_under": 1, "percent": 80}, {"notice_under": 2, "percent": 80},
    {"notice_under": 3, "percent": 25}, {"notice_under": 4, "percent": 0}
    `
  records = `
    "reservations": [
      {"id": "R1", "group": "Airfoils", "from": "2027-03-01T13:00", "to": "2027-03-08T12:00",
       "canceled_at": "2027-02-26T18:00"}
    ]
    `
  expected = """
    Airfoils                                                  Hours    Rate   Amount
      Canceled R1, 0 working days ahead, 80% fee, staffed     15:00  100.00  1200.00
      Canceled R1, 0 working days ahead, 80% fee, unstaffed   14:00   10.00   112.00
      Canceled R1, 2 working days ahead, 25% fee, staffed     10:00  100.00   250.00
      Canceled R1, 2 working days ahead, 25% fee, unstaffed   14:00   10.00    35.00
      Canceled R1, 3 working days ahead                      114:00             free
      Total                                                                  1597.00

    """
  with_tool(() => { expect run_records(records, fees) == printed(expected) })
}

test "of overlapping cancellations, the highest fee for each minute pays" with scenarios {
  records = `
    "reservations": [
      {"id": "R1", "group": "Airfoils", "from": "2027-03-08T08:00", "to": "2027-03-12T18:00",
       "canceled_at": "2027-03-05T12:00"},
      {"id": "R2", "group": "Bridges", "from": "2027-03-11T08:00", "to": "2027-03-11T18:00",
       "canceled_at": "2027-03-08T12:00"}
    ]
    `
  expected = """
    Airfoils                                                  Hours    Rate   Amount
      Canceled R1, 0 working days ahead, 100% fee, staffed    20:00  100.00  2000.00
      Canceled R1, 0 working days ahead, 100% fee, unstaffed  14:00   10.00   140.00
      Canceled R1, 2 working days ahead, 50% fee, staffed     20:00  100.00  1000.00
      Canceled R1, 2 working days ahead, 50% fee, unstaffed   42:00   10.00   210.00
      Canceled R1, paid for by another cancellation           10:00             free
      Total                                                                  3350.00

    Bridges                                                   Hours    Rate   Amount
      Canceled R2, 2 working days ahead, 50% fee, staffed     10:00  100.00   500.00
      Total                                                                   500.00

    """
  with_tool(() => { expect run_records(records) == printed(expected) })
}

test "a tie falls on the id that sorts last, and canceling at the end is too late" with scenarios {
  records = `
    "reservations": [
      {"id": "R9", "group": "Airfoils", "from": "2027-03-08T08:00", "to": "2027-03-08T18:00",
       "canceled_at": "2027-03-05T12:00"},
      {"id": "R10", "group": "Bridges", "from": "2027-03-08T08:00", "to": "2027-03-08T18:00",
       "canceled_at": "2027-03-05T12:00"},
      {"id": "R11", "group": "Airfoils", "from": "2027-03-08T16:00", "to": "2027-03-08T18:00"},
      {"id": "R12", "group": "Cycling", "from": "2027-03-09T08:00", "to": "2027-03-09T11:00",
       "canceled_at": "2027-03-09T11:00"}
    ]
    `
  expected = """
    Airfoils                                                Hours    Rate   Amount
      Idle, staffed                                          2:00  100.00   200.00
      Canceled R9, 0 working days ahead, 100% fee, staffed   8:00  100.00   800.00
      Canceled R9, filled again                              2:00             free
      Total                                                                1000.00

    Bridges                                                 Hours    Rate   Amount
      Canceled R10, filled again                             2:00             free
      Canceled R10, paid for by another cancellation         8:00             free
      Total                                                                   0.00

    Cycling                                                 Hours    Rate   Amount
      Idle, staffed                                          3:00  100.00   300.00
      Total                                                                 300.00

    """
  with_tool(() => { expect run_records(records) == printed(expected) })
}
