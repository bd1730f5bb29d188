{
  "time_zone": "Europe/Berlin",
  "staffing": {
    "working_days": ["mon", "tue", "wed", "thu", "fri"],
    "opens": "08:00",
    "closes": "18:00",
    "holidays": ["2027-03-26", "2027-03-29"]
  },
  "tariff": {
    "staffed": {"setup": 200, "running": 500, "idle": 100},
    "unstaffed": {"setup": 20, "running": 350, "idle": 10},
    "cancellation_fees": [
      {"notice_under": 2, "percent": 100},
      {"notice_under": 10, "percent": 50}
    ]
  },
  "reservations": [
    {"id": "R1", "group": "Airfoils", "from": "2027-03-01T08:00", "to": "2027-03-02T18:00"},
    {"id": "R2", "group": "Bridges", "from": "2027-03-03T08:00", "to": "2027-03-03T18:00"},
    {"id": "R3", "group": "Cycling", "from": "2027-03-04T08:00", "to": "2027-03-05T18:00",
     "canceled_at": "2027-02-25T15:00"},
    {"id": "R4", "group": "Bridges", "from": "2027-03-04T08:00", "to": "2027-03-04T18:00"},
    {"id": "R5", "group": "Airfoils", "from": "2027-04-06T08:00", "to": "2027-04-06T14:00"}
  ],
  "occupancy": [
    {"group": "Airfoils", "from": "2027-03-01T08:00", "to": "2027-03-03T10:30"},
    {"group": "Bridges", "from": "2027-03-03T10:30", "to": "2027-03-03T18:00"},
    {"group": "Bridges", "from": "2027-03-04T08:00", "to": "2027-03-04T15:00"},
    {"group": "Airfoils", "from": "2027-04-06T08:00", "to": "2027-04-06T14:00"}
  ],
  "fan_runs": [
    {"from": "2027-03-01T13:00", "to": "2027-03-01T20:00"},
    {"from": "2027-03-02T09:00", "to": "2027-03-02T14:00"},
    {"from": "2027-03-03T08:00", "to": "2027-03-03T09:45"},
    {"from": "2027-03-03T13:00", "to": "2027-03-03T17:00"},
    {"from": "2027-03-04T09:00", "to": "2027-03-04T14:00"},
    {"from": "2027-04-06T10:00", "to": "2027-04-06T14:00"}
  ],
  "faults": [
    {"from": "2027-03-02T14:00", "to": "2027-03-02T17:00"},
    {"from": "2027-03-01T09:00", "to": "2027-03-01T11:00"}
  ]
}
