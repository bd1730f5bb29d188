# Notes

## Rules that must always hold
1. No minute is charged twice, to one group or to two.
2. A canceled minute that someone else pays for is free to the group that canceled.
3. Nobody pays for time lost to a facility fault.
4. Nobody pays for time lost to another group's overrun. So no other group pays for a minute of the
   latest visit's changeover, if that visit ended late.
5. Outside faults, a group pays for every minute that it's in the tunnel, and for every minute that
   it holds and leaves empty. The one exception is the changeover in rule 4.
6. A group pays for changeover only within `changeover_minutes` of leaving the tunnel.
7. More notice never means a higher fee, and a canceled minute never costs more than a no-show. So
   canceling earlier never makes a minute dearer for the group that cancels. The fee is the same
   whether the time was booked as one reservation or as several that were canceled together.
8. A bill adds up. Each charged line is its minutes at its rate, to the nearest cent, and the total
   is the sum of those lines and any corrections, in the table and in the CSV.
9. Every minute on the whole file's bills is in exactly one month's bills, for the same group at
   the same price.
10. If every month from the first is invoiced in turn, each against the previous month's file, a
    group's invoices add up, to the cent, to its totals for those months by the latest records.
11. A file outside the limits on years and lengths gets no bills.
12. A warning changes no bill or exit code.

## Other rules

### Time in the tunnel
- An overrun costs nothing extra. It has its own lines, at the usual setup and running rates. A
  holder that loses time to one, or to a late visit's changeover, gets a free "Displaced" line.
- A group's own reservations or stays may overlap, and so may faults and fan runs. Each minute
  counts once.
- A group's stays that touch or overlap are one visit, with one changeover, whether or not the fan
  is on. It ends no later for the minutes that a fault, a stay, another holder or a later changeover
  takes from it. Those minutes get no line for it, not even a free one, in bills or timelines.
- Time is billed as it passes, so a day on which the clocks change has 23 or 25 hours. A shift opens
  and closes, and a month starts, when the clocks first reach that time, even if they then go back.
  A shift belongs to the day on which it opens, and a minute to the month in which it starts.

### Cancellations
- Notice goes up as a shift closes, whether or not the reservation had begun. Canceling at 10:00 on
  Monday gives four days for 08:00 the next Monday, and five from 18:00. A shift that a clock change
  skips altogether isn't a day of notice.
- A group that cancels because of a fault or an overrun still pays the fee for the other minutes.
- Of overlapping cancellations with the same fee, the later one pays, and then the one whose
  reservation id sorts last. So booking in pieces under other ids can move a fee between two groups
  that canceled at the very same time. A caller who builds `Records` may repeat an id, and then the
  group whose name sorts last pays.
- A cancellation falls into parts, one for each percent that it meets, so all the time with no fee
  is one part. Each part has its own lines, in the bills and in the timeline. They name the notice
  of its first minute, even if that is filled again, in a fault or in an earlier month. The line of
  the part with no fee has all of its hours, filled or not.
- A canceled minute is "filled again" only if a group holds it, is in the tunnel or pays for it as
  changeover. If another cancellation's fee is charged, it's "paid for by another cancellation". A
  bill has at most one line of each kind for a reservation id, over all its parts.

### Bills and invoices
- Bills are sorted by group. A group gets one if it has a line, even a free one or a correction, and
  even if its total is zero.
- Changeover lines cover all of a group's visits, and come after its overruns and before its fees. A
  reservation's fees go part by part, earliest first. Staffed hours come before unstaffed ones, and
  "filled again" before the part with no fee.
- Each line is rounded once, and half a cent rounds up. Rules 7 and 9 are about a minute's price
  before that. Two idle minutes at 100.00 an hour cost 3.33, but if the second is canceled at a 100%
  fee, or is in the next month, they're two lines of 1.67.
- A correction compares just a month's totals, by the group's exact name, so a change that leaves
  the total alone gives none. Each file has its own settings. The earliest month comes first.
- `--month` refuses 1899-12 and 2200-01, though an offset or a changeover can put some of a file's
  hours there. The library bills those months, and a change in 1899-12 is corrected like any other.
- In the CSV, a field is quoted if it has a comma, a quote, a line feed or a carriage return. Names
  and ids are as the file has them, though the table replaces their control characters.

### The command
- `--billed` and `--csv` need `--month`, and can't go with `--timeline`. With `--month`, the
  timeline is cut at the month's ends. Either file may be `-` for standard input, but not both.
- The fan warning gives the length and the start of the time that `--timeline` marks so, faults and
  changeovers included. It covers just the time that's billed, and never the `--billed` file. It
  comes after the bills, and only if they were written.

### Refusals
- Of several clashes between groups, the earliest is reported, with the groups and the time.
- With `--month`, a mistake, a clash or a bill that's too large refuses the file, whatever month
  it's in. `--timeline` adds up nothing, so nothing is too large for it.
- Today's file is read and billed before the `--billed` file is opened. If that one is refused, its
  name, or `-`, comes before the reason.
- A time's year is the one that's written, so `2199-12-31T24:00` is inside the limits. A year
  outside them gets "must be in the years 1900 to 2199" whatever its length, as 27 and 20277 do.
  Holidays may be in any year. The 360 days are 8,640 hours as time passes, canceled or not. Records
  that a caller builds may have any length, in the years 1 to 9998.
- A file can't have a name or an id of only spaces and invisible characters. Nor can it have two
  group names that differ only in case, in invisible characters, in the kind or number of spaces at
  their ends or between their words, or in how an accent is encoded. Control characters are
  invisible, except U+0009 to U+000D and U+0085, which are spaces. The letters i, ı, I and İ count
  as one, so "Kır" and "Kir" can't be two groups.
- A file is also refused, at its first mistake, for:
  - an unknown field, or a reservation id that's used twice
  - a date with no time, a year that doesn't have four digits, a part of a minute, a time with 60
    seconds, or a span that doesn't end after it starts
  - an offset below -12:00 or above +14:00, or a time with none that a clock change skips or repeats
  - a negative rate, a fee outside 0 to 100%, a tier with `notice_under` below 1, two fees for the
    same notice, or a higher fee for longer notice
  - a `changeover_minutes` that isn't a whole number from 0 to 1440, with no point or exponent
