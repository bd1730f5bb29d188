# Reviews
Each review describes the program at its own commit. Both bugs have since been fixed, and the owner
has settled the first review's gap 1, and the second's gaps 2, 3 and 5.

## 2027-01-07, at cae40e2
One small bug, and some gaps for the owner. The cases use the zone, staffing and tariff of
examples/march.json, and a time with no date is on 2027-03-01.

### Bug: a control character in a name makes a second group
- **Input:** examples/march.json with `"changeover_minutes": 30`, and the last stay's group written
  `"Bridges\u007f"`. U+009D and U+0008 do the same. The first two need no escape in JSON, so they
  can come in with a pasted name.
- **Right answer:** exit code 1, with `occupancy[2].group: is spelled "Bridges" elsewhere, with
  other spaces or unseen characters`, as for `"Bridges\u200b"`. NOTES.md refuses two names that
  differ only in invisible characters.
- **What it did:** exit code 0, and two bills for Bridges, of 3010.00 and 2900.00, where it owes
  5960.00. Its own stay displaces it for 7 hours and is called an overrun, and a changeover is
  billed as idle time. The table gives a hint, with U+FFFD after the second name. `--csv` gives none.

### For the owner to decide
README.md or NOTES.md allows each of these, but each could hurt someone. The worst is first.

1. **A group that overruns can pass the cost of its changeover to the next group.** With a
   changeover of 60, A holds 08:00 to 11:00, and B holds 12:00 to 16:00, which leaves room for the
   crew. A stays until 12:00, so B gets in at 13:00. B pays 100.00 of idle time for the wait. A pays
   for no changeover, and its total is 800.00, just as if it had left on time. This is the open
   question in NOTES.md, but here it also strains the spec's "nobody pays for time lost to another
   group's overrun". Should A pay for that hour, and B go free?
2. **Starting a new file as README.md says can bill a minute to two groups.** With a changeover of
   120, A leaves at 2027-04-01T00:00 in the old file. In the new one, B holds and uses the tunnel
   from then until 04:00. The old file's April bills A 40.00 for two hours that the new file bills
   to B. With both in one file, A pays nothing in April. Neither run warns.
3. **The wrong `--billed` file gives a wrong invoice, with no warning.** A fault is logged late, and
   April has a credit of -400.00. Invoice May against March's copy, and it has that credit again.
   Swap April's two files, and the credit becomes a charge of 400.00.
4. **A mistyped name is a new group.** If "Airfoils" holds 08:00 to 12:00 and the stay says
   "Airfoil", then Airfoil is billed 800.00 for an overrun, and Airfoils nothing.
5. **A group that cancels because of a fault pays for the time after it.** A holds 08:00 to 18:00,
   and cancels at 09:00, during a fault from 08:00 to 12:00. It pays a fee of 600.00.
6. **A `canceled_at` after its reservation's end is ignored,** though it can only be a slip or come
   too late. If that reservation has no fault, and is canceled on 2027-12-01 in place of 2026-12-01,
   A pays 1000.00 of idle time. The ticket accepts slips inside the limits, but this one could be
   caught.

### What was tried, and held
- 1,200 random pairs of files against a new model that goes a minute at a time: the bills with their
  free lines, the timeline, months, corrections and the CSV. They had tied cancellations, night
  shifts, and changeovers of 0 to 1440, near clock changes, months' ends and a skipped day.
- Every zone's offsets against Python's, in 2000 to 2040, 2100 and 2199. Only Cuba, Morocco, Western
  Sahara and parts of Canada differ, all from late 2026 on. That fits the program's newer zone data
  (2026f against 2025b), though those changes couldn't be checked here.
- Odd times, rates, shifts, names and options. A file that's cut at each byte, doubled, deeply
  nested, reached by a link or piped in, and the program's own output as input.
- 109,000 groups, as many cancellations made a year ahead, 200,000 one-minute stays, and 365 fee
  tiers. Each took under 3 s. 4,000 overlapping cancellations took 2 GB, as README.md warns.
- The library from another project: the years 1 and 9998, months beyond them, repeated ids, and
  every record twice and in reverse.

## 2027-01-07, second review, at 9242205
One more small bug in names, and more gaps. The cases are set up as in the review above. No code has
changed since, so its findings stand.

### Bug: a Turkish name in capitals makes a second group
- **Input:** examples/march.json with `"changeover_minutes": 30`, Bridges renamed "Akış" throughout,
  and the last stay's group written in capitals, "AKIŞ". "İzmir" and "İZMİR" do the same.
- **Right answer:** exit code 1, with `occupancy[2].group: is spelled "Akış" elsewhere`, as for
  "Bridges" and "BRIDGES". NOTES.md refuses two names that differ only in case.
- **What it did:** exit code 0, and two bills, of 3010.00 and 2900.00, where the group owes 5960.00.
  Its own stay displaces it, and is called an overrun.

### For the owner to decide
The worst is first.

1. **A skipped month is never invoiced, with no warning.** A owes 2000.00 for April. Invoice March,
   and then May against March's copy, which is the last that was invoiced. That copy has A's April
   reservation but not yet its stay, so May has "Correction for 2027-04" of 1000.00, which looks as
   if April were caught up. The other 1000.00 is lost. README.md says to invoice every month in
   turn, but not what happens otherwise.
2. **A missing stay gives wrong bills, though the fan log shows it.** Remove the example's last
   stay, and Bridges pays 3700.00 in place of 5900.00. If Bridges came without reservation R4, the
   missing stay also makes Cycling pay 1070.00 in place of 720.00. Only `--timeline` says that the
   fan ran with nobody in the tunnel, and the monthly routine never runs it. Should the bills warn?
3. **A displaced group pays for the breaks in another's overrun.** A holds 08:00 to 12:00, and B
   12:00 to 18:00. A stays until 15:00, but is logged out from 12:30 to 13:30. B gets in at 15:00,
   and pays 100.00 of idle time for A's break. With one unbroken stay, it pays none. This strains
   the spec's rule on overruns. Should README.md say that a stay lasts until the tunnel is cleared?
4. **A holiday that's declared after a cancellation can give it a fee.** A holds 08:00 to 18:00, and
   cancels at 2027-02-15T07:00, which is 10 working days ahead and free. Then 2027-02-26 is made a
   holiday, and A pays 500.00. Clearing out old holidays the next year refunds that as a correction.
   README.md warns that new staffing corrects earlier months, but doesn't name holidays.
5. **An offset that no place has is accepted,** so a range of hours can pass for a time. End the
   example's last stay at `2027-03-04T15:00-18:00`, and it's read as 10:00 the next day. Bridges
   pays 6880.00 in place of 5900.00. README.md allows such slips, but this one could be caught.
6. **Some early times inside the limits are refused, for a puzzling reason.** In Europe/Paris,
   `1910-03-01T08:00` gets "must be a whole minute", as the clocks then weren't a whole number of
   minutes from UTC. So does 1971 in Africa/Monrovia. The same time with `Z` is accepted.

### What was tried, and held
- 100 random years of twelve invoices in turn, through `--billed` and `--csv`, while records, rates,
  the zone and the changeover changed. With 7,047 corrections, every group's year added up. Names
  had quotes and line breaks, or looked like a bill's own lines.
- Corrections at both ends of what `Money` can hold.
- Repeated JSON keys, nulls, exponents, a byte-order mark, other encodings, and 45 forms of a time.
- Repeated and empty options, a folder as a file, a file's name that isn't UTF-8, one pipe as both
  files, closed streams, and slow pipes that don't block.
- A million fan runs in random order, 109,000 holidays, 200,000 groups with corrections, very long
  names, and five years of hourly bookings canceled at once. Each took under 4 s.
- The library from another project, with 980 hand-made calendars: clocks that jump by up to two days
  around a month's end, offsets with seconds, and shifts that open within a minute.
