# Notes

## Open questions
1. **May an id decide which group pays?** It does, as the last tie below. If two groups cancel the
   same minute at the very same time, booking it as several reservations under other ids can move
   its fee to the other group. The fee itself stays the same, which is how rule 9 is read.

## Rules that must always hold
1. No minute is charged twice, to one group or to two.
2. A canceled minute that someone else pays for is free to the group that canceled.
3. Nobody pays for time lost to a facility fault.
4. Nobody pays for time lost to another group's overrun.
5. Outside faults, a group pays for every minute that it's in the tunnel, and for every minute that
   it holds and leaves empty.
6. More notice never means a higher fee, and a canceled minute never costs more than a no-show. So
   canceling earlier never makes a minute dearer for the group that cancels.
7. A bill adds up: each line is its minutes at its rate, to the nearest cent, and the total is the
   sum of the lines.
8. A file outside the limits on years and lengths gets no bills.
9. A canceled minute's fee is the same whether its time was booked as one reservation or as several
   that were canceled together.

## Other rules
- Setup is any time that a group is in the tunnel with the fan off, including pauses between runs.
  Idle is reserved time with nobody in the tunnel, so a group that finishes early pays the idle rate
  until it cancels the rest or somebody else moves in.
- An overrun costs nothing extra. It has its own lines, at the usual setup and running rates.
- A cancellation fee is a share of the idle rate, which is what a no-show pays.
- A canceled minute's notice is the number of working days whose staffed hours lie wholly between
  the cancellation and the start of that minute. So notice goes up as a shift closes, whether or not
  the reservation had begun. Canceling at 10:00 on Monday gives four days for 08:00 the next Monday,
  and five from 18:00.
- A cancellation falls into parts, one for each percent that it meets. Neighboring tiers with the
  same percent make one part, and so does all the time with no fee.
- Each part has its own lines, in the bills and in the timeline. They name the notice of its first
  canceled minute, even if that minute is filled again or in a fault. A reservation's charged lines
  go part by part, earliest first, with staffed before unstaffed in each.
- A reservation has at most one "filled again" line and one "paid for by another cancellation" line,
  over all its parts. "Filled again" comes before the line of its part with no fee, and that line
  has all of the part's hours, filled or not.
- Where cancellations overlap, only the one with the highest fee for that minute pays. On a tie the
  later one pays, and then the one whose reservation id sorts last.
- A group that cancels because of a fault or an overrun still pays the fee. Only the minutes of the
  fault or the overrun are free.
- Records that put two groups in the tunnel at once, or give both the same minute, are refused, with
  the groups and the time.
- A group's own reservations or stays may overlap, and so may faults and fan runs. Each minute
  counts once.
- A cancellation at or after its reservation's end changes nothing.
- A group that takes back time that it canceled pays for that time as usual, and no fee.
- A caller who builds `Records` may repeat an id. A tie between such cancellations falls on the
  group whose name sorts last. A group's reservations with one id share their "filled again" line,
  and their "paid for by another cancellation" line.
- A canceled minute is "filled again" only if a group holds it or is in the tunnel. If it stands
  empty and another cancellation's fee is charged, it's "paid for by another cancellation".
- A canceled minute in a fault has no fee.
- A fan run with nobody in the tunnel isn't charged as running. `--timeline` points it out.
- Each line is rounded once, and half a cent rounds up. Rules 6 and 9 are about each minute's price,
  so each line that's split can add a cent. Two idle minutes at 100.00 an hour cost 3.33, but if the
  second is canceled at a 100% fee, they're two lines of 1.67.
- Bills are sorted by group, and a group that owes nothing still gets one. They cover the whole
  file.
- Time is billed as it passes, so a day on which the clocks change has 23 or 25 hours. A shift
  belongs to the day on which it opens, and opens and closes when the clocks first reach its times.
  A shift that a clock change skips altogether isn't a day of notice.
- A time's year is the one that's written, so `2199-12-31T24:00` is inside the limits. The 360 days
  cover all of a reservation, canceled or not. Holidays may be in any year.
- Of several clashes between groups, the earliest is reported.
- A file is refused, at its first mistake, for:
  - an unknown field, a blank name or id, or a reservation id that's used twice
  - two group names that differ only in case, in invisible characters, in the kind or number of
    spaces at their ends or between their words, or in how an accent is encoded
  - a date with no time, a year that doesn't have four digits, a part of a minute, a time with 60
    seconds, or a span that doesn't end after it starts
  - a time with no offset that a clock change skips or repeats
  - a negative rate, a fee outside 0 to 100%, a tier with `notice_under` below 1, two fees for the
    same notice, or a higher fee for longer notice
