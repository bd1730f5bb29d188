# Notes

## Open questions
None.

## Rules that must always hold
1. No minute is charged twice, to one group or to two.
2. A canceled minute that someone else pays for is free to the group that canceled.
3. Nobody pays for time lost to a facility fault.
4. Nobody pays for time lost to another group's overrun. So no other group pays for a minute of the
   latest visit's changeover, if that visit ended late.
5. Outside faults, a group pays for every minute that it's in the tunnel, and for every minute that
   it holds and leaves empty. The one exception is the changeover in rule 4.
6. More notice never means a higher fee, and a canceled minute never costs more than a no-show. So
   canceling earlier never makes a minute dearer for the group that cancels.
7. A bill adds up: each charged line is its minutes at its rate, to the nearest cent, and the total
   is the sum of those lines and any corrections.
8. A file outside the limits on years and lengths gets no bills.
9. A canceled minute's fee is the same whether its time was booked as one reservation or as several
   that were canceled together.
10. Every minute on the whole file's bills is in exactly one month's bills, for the same group at
    the same price.
11. If every month from the first is invoiced in turn, each against the previous month's file, a
    group's invoices add up, to the cent, to its totals for those months by the latest records.
12. A group's CSV amounts add up to its printed total.
13. A group pays for changeover only within `changeover_minutes` of leaving the tunnel. So with the
    field left out or 0, there's none.
14. A warning changes no bill or exit code.

## Other rules
- Setup is any time that a group is in the tunnel with the fan off, including pauses between runs.
  Idle is reserved time with nobody in the tunnel, so a group that finishes early pays the idle rate
  from the end of its changeover until it cancels the rest or somebody else moves in.
- An overrun costs nothing extra. It has its own lines, at the usual setup and running rates.
- A changeover starts when a group leaves the tunnel. Its stays that touch or overlap are one visit,
  and a reservation that nobody turns up for has no changeover.
- A changeover isn't charged during a fault or while any group is in the tunnel. Nor is it while
  another group holds the tunnel, unless it's the latest visit's and that ended late. Those minutes
  still count toward its length. They get no line for the changeover, not even a free one, in the
  bills or in the timeline.
- A visit with no reservation at all ends late. One that begins outside its group's reservations
  and ends inside one doesn't.
- In time that the group itself holds or canceled, its changeover is charged in place of idle time
  or a fee, unless a later visit's changeover takes the minute. So canceling doesn't make that
  minute dearer (rule 6).
- Where two groups' changeovers overlap in time that nobody holds, the group that left last pays.
- A bill's changeover lines come after its overruns and before its cancellation fees, with staffed
  first. Each covers all of the group's visits.
- A cancellation fee is a share of the idle rate, which is what a no-show pays.
- A canceled minute's notice is the number of working days whose staffed hours lie wholly between
  the cancellation and the start of that minute. So notice goes up as a shift closes, whether or not
  the reservation had begun. Canceling at 10:00 on Monday gives four days for 08:00 the next Monday,
  and five from 18:00.
- A cancellation falls into parts, one for each percent that it meets. Neighboring tiers with the
  same percent make one part, and so does all the time with no fee.
- Each part has its own lines, in the bills and in the timeline. They name the notice of its first
  canceled minute, even if that minute is filled again or in a fault. A reservation's charged lines
  go part by part, earliest first, with staffed before unstaffed in each.
- A reservation has at most one "filled again" line and one "paid for by another cancellation" line,
  over all its parts. "Filled again" comes before the line of its part with no fee, and that line
  has all of the part's hours, filled or not.
- Where cancellations overlap, only the one with the highest fee for that minute pays. On a tie the
  later one pays, and then the one whose reservation id sorts last. So booking in pieces under other
  ids can move a fee between two groups that canceled at the very same time.
- A group that cancels because of a fault or an overrun still pays the fee. Only the minutes of the
  fault or the overrun are free.
- Records that put two groups in the tunnel at once, or give both the same minute, are refused, with
  the groups and the time.
- A group's own reservations or stays may overlap, and so may faults and fan runs. Each minute
  counts once.
- A cancellation at or after its reservation's end changes nothing.
- A group that takes back time that it canceled pays for that time as usual, and no fee.
- A caller who builds `Records` may repeat an id. A tie between such cancellations falls on the
  group whose name sorts last. A group's reservations with one id share their "filled again" line,
  and their "paid for by another cancellation" line.
- A canceled minute is "filled again" only if a group holds it, is in the tunnel or pays for it as
  changeover. If another cancellation's fee is charged, it's "paid for by another cancellation".
- A canceled minute in a fault has no fee.
- A fan run with nobody in the tunnel isn't charged as running. `--timeline` points it out, and
  the bills warn of it, even during a changeover.
- The warning comes after the bills, and only if they could be written.
- Each line is rounded once, and half a cent rounds up. Rules 6 and 9 are about each minute's price,
  so each line that's split can add a cent. Two idle minutes at 100.00 an hour cost 3.33, but if the
  second is canceled at a 100% fee, they're two lines of 1.67.
- Rule 10 is about each minute's price too. A line that crosses a month's end is rounded in each
  month, so the months' totals can differ by cents from the whole file's.
- Bills are sorted by group. A group gets one if it has a line, even a free one or a correction, and
  even if its total is zero. Without `--month`, they cover the whole file.
- A month starts when the file's clocks first reach its first day, even if they then go back to the
  day before. A minute belongs to the month in which it starts.
- `--month` refuses 1899-12 and 2200-01, though an offset or a changeover can put some of a file's
  hours there. The library bills those months, and a change in 1899-12 is corrected like any other.
- A correction compares just a month's totals, so a change that leaves the total alone gives none.
- With `--month`, a bill that's too large to add up in any one month refuses the file, as a mistake
  does. `--timeline` adds up nothing, so it isn't refused for that.
- Today's file is read and billed before OLD is opened. An OLD that can't be read exits with 2, like
  any file. On standard input, its name in a refusal is `-`.
- In the CSV, a line break is a line feed or a carriage return. Names and ids are as the file has
  them, though the table replaces their control characters.
- Time is billed as it passes, so a day on which the clocks change has 23 or 25 hours. A shift
  belongs to the day on which it opens, and opens and closes when the clocks first reach its times.
  A shift that a clock change skips altogether isn't a day of notice.
- A time's year is the one that's written, so `2199-12-31T24:00` is inside the limits. The 360 days
  cover all of a reservation, canceled or not. Holidays may be in any year.
- A year outside the limits gets "must be in the years 1900 to 2199" whatever its length, as 27 and
  20277 do.
- Of several clashes between groups, the earliest is reported.
- Control characters are invisible, except U+0009 to U+000D and U+0085, which are spaces. A name or
  an id with only spaces and invisible characters is blank.
- A file is refused, at its first mistake, for:
  - an unknown field, a blank name or id, or a reservation id that's used twice
  - two group names that differ only in case, in invisible characters, in the kind or number of
    spaces at their ends or between their words, or in how an accent is encoded. Here i, ı, I and
    İ are one letter, however they're encoded, so "Kır" and "Kir" can't be two groups
  - a date with no time, a year that doesn't have four digits, a part of a minute, a time with 60
    seconds, or a span that doesn't end after it starts
  - a time with no offset that a clock change skips or repeats
  - a negative rate, a fee outside 0 to 100%, a tier with `notice_under` below 1, two fees for the
    same notice, or a higher fee for longer notice
  - a `changeover_minutes` that isn't a whole number from 0 to 1440, written with no point or
    exponent
