#!/usr/bin/env python3
"""Runs the built program on far more than a facility would record, and checks the totals."""
import json
import os
import subprocess
import tempfile
from datetime import datetime, timedelta

START = datetime(2001, 1, 1)


def at(hour):
    return (START + timedelta(hours=hour)).isoformat(timespec="minutes")


def span(start, end, **more):
    return {"from": at(start), "to": at(end), **more}


def file_with(changeover_minutes=0, **records):
    rates = {"setup": 20, "running": 50, "idle": 10}
    return json.dumps({
        "time_zone": "UTC",
        "staffing": {"working_days": ["mon", "tue", "wed", "thu", "fri"], "opens": "08:00", "closes": "18:00"},
        "tariff": {
            "staffed": rates,
            "unstaffed": rates,
            "cancellation_fees": [{"notice_under": 5, "percent": 50}],
            "changeover_minutes": changeover_minutes,
        },
        **records,
    })


def totals(*options, **records):
    done = subprocess.run(
        [os.environ["PROGRAM"], *options, "-"], input=file_with(**records), stdout=subprocess.PIPE, text=True, check=True
    )
    return totals_in(done.stdout)


def totals_in(bills):
    return [line.split()[-1] for line in bills.splitlines() if line.startswith("  Total")]


def corrected_totals(month, today, billed):
    with tempfile.NamedTemporaryFile("w") as old:
        old.write(file_with(**billed))
        old.flush()
        return totals("--month", month, "--billed", old.name, **today)


def a_century_of_busy_days():
    days = range(0, 36_500 * 24, 24)
    records = dict(
        reservations=[span(h + 8, h + 12, id=f"a{h}", group="a") for h in days]
        + [span(h + 12, h + 18, id=f"b{h}", group="b") for h in days]
        + [span(h + 16, h + 20, id=f"c{h}", group="c", canceled_at=at(h - 24)) for h in days],
        occupancy=[span(h + 8, h + 13, group="a") for h in days] + [span(h + 13, h + 17, group="b") for h in days],
        fan_runs=[span(h + 9, h + 15) for h in days],
        faults=[span(h + 14, h + 15) for h in days],
    )
    found = totals(**records)
    daily = [20 + 4 * 50, 50 + 2 * 20 + 10, 2 * 5]
    assert found == [f"{amount * len(days)}.00" for amount in daily], found

    # b's changeover takes its idle hour and c's canceled time, and goes on until a is back. The last has a whole day.
    found = totals(changeover_minutes=1440, **records)
    assert found == [f"{daily[0] * len(days)}.00", f"{(daily[1] - 10 + 15 * 20) * len(days) + 9 * 20}.00", "0.00"], found

    # Every fault was logged late, so b gets back an hour of running for each day before this month.
    earlier = (datetime(2100, 10, 1) - START).days
    found = corrected_totals("2100-10", records, {**records, "faults": []})
    assert found == [f"{daily[0] * 31}.00", f"{daily[1] * 31 - 50 * earlier}.00", f"{daily[2] * 31}.00"], found


def the_longest_reservations_through_all_the_years():
    first, end = ((datetime(year, 1, 1) - START).days * 24 for year in (1900, 2200))
    records = dict(
        reservations=[span(h, min(h + 8640, end - 1), id=f"r{h}", group="a") for h in range(first, end, 8640)]
    )
    for found in [totals(**records), corrected_totals("2199-12", records, {})]:
        assert found == [f"{(end - 1 - first) * 10}.00"], found


def a_thousand_cancellations_of_the_same_time():
    found = totals(
        reservations=[span(h, h + 1000, id=f"r{h}", group="a", canceled_at=at(h)) for h in range(1000)]
    )
    # The last is canceled on Sunday 11 February, and has five days of notice when Friday's shift closes.
    charged_hours = (datetime(2001, 2, 16, 18) - START) // timedelta(hours=1)
    assert found == [f"{charged_hours * 5}.00"], found


def the_longest_changeovers_after_the_shortest_stays():
    found = totals(
        changeover_minutes=1440,
        occupancy=[span(i / 30, (2 * i + 1) / 60, group=f"g{i % 1000:03}") for i in range(90_000)],
    )
    # Each group has 90 minutes in the tunnel, and one after each. The last to leave has 1,439 more.
    assert found == ["60.00"] * 999 + ["539.67"], found


def a_century_of_late_visits_with_the_fan_left_on():
    days = range(0, 36_500 * 24, 24)
    file = file_with(
        changeover_minutes=60,
        reservations=[span(h + 12, h + 15, id=f"b{h}", group="b") for h in days],
        occupancy=[span(h + 8, h + 12, group="a") for h in days],
        fan_runs=[span(h + 11, h + 14) for h in reversed(days)],
    )
    done = subprocess.run([os.environ["PROGRAM"], "-"], input=file, capture_output=True, text=True, check=True)
    found = totals_in(done.stdout)
    assert found == [f"{amount * len(days)}.00" for amount in [3 * 20 + 50 + 20, 2 * 10]], found
    warning = "the fan ran for 73000:00 with nobody in the tunnel, first at 2001-01-01 12:00"
    assert done.stderr == f"tunnel-bills: warning: {warning}\n", done.stderr


a_century_of_busy_days()
the_longest_reservations_through_all_the_years()
a_thousand_cancellations_of_the_same_time()
the_longest_changeovers_after_the_shortest_stays()
a_century_of_late_visits_with_the_fan_left_on()
