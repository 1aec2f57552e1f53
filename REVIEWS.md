# Reviews

## 2027-01-08, of d822733

I found no wrong map, lost data, panic or leak. There are two small faults in the pictures, and some gaps
for the owner to decide.

**Tried,** on the built server:
- 472 random bays of 90 steps each, with land, lines, leases, counts, voidings, limits, signatures, alarms,
  emergencies and withdrawals, and 34 kills. Every map, review and emergency matched a separate model.
- Odd times, counts, reasons, names and cursors; each role and a stranger; another bay's ids; repeats;
  withdrawals that race each other and a clearing; kills while busy; and a journal cut short, which is refused.
- Bays of 256 by 256, open and winding, with 200 stations, 100 lines, up to 1,000 leases and 300 emergencies.
  No request that I timed took over 0.6 s. Also a full store, at 128 MB and 512 MB.
- In simulation, alarms and withdrawals as the clock jumps and is put right, and a full disk.

### Bugs
Both are minor. I read them in the SVG's text, as this machine can't draw one.

1. **A guarded line of one cell isn't in the pictures.** Take the rows `#.#`, `#.#` and `#.#`, a passing
   station at 1,1, and a line from 0,1 to 2,1, which is shore to shore. `GET /bays/:bay` says that it's
   guarded, and NOTES.md says that the picture shows guarded lines. But `map.svg`, and the review's, gain only
   `<polyline points='96,96' …/>`, which draws nothing. So a reviewer sees no boundary there.
2. **A station's name is cut off at the east edge.** In a bay 256 cells wide, add `east-point` at 255,1.
   NOTES.md says that the picture shows the stations' names. This one starts 17 pixels from the picture's edge,
   which is room for two or three letters.

### For the owner to decide
I saw each of these. Each follows a ticket, README.md or NOTES.md, but could hurt someone. Unless it says
otherwise, the bay and the alarm are those in the cases of "Withdraw a mistaken emergency", signed open.

**Bad water can be open**
1. **Withdrawing a mistaken alarm also lifts a true one** (open in NOTES.md). At b, enter 4,500 from 5 days
   ago, and void it. Enter the right 4.5, and a true 1,600,000 from 2 hours ago. Withdrawing the one emergency
   gives `.....RR`, and two signatures open it. The review shows b as passing, with one high sample and a mean
   of 3.23. Had the withdrawal come before the 1,600,000, the map would be `.....!!`. I'd settle this one first.
2. **A sample dated by a fast clock clears later alarms at once.** In the bay `...`, with limits so loose that
   only the alarm closes it, enter a 2 while the clock is ten days fast. Once it's put right, a 1,600,000 from
   an hour ago raises an alarm that's already `cleared`, and the water stays open.
3. **The agency head signs on old figures.** With no alarm, in a bay that isn't open yet, a 1,600,000 at a comes
   between the two signatures. The station still passes, the review still shows no high sample, and it opens.
4. **A wider alarm doesn't widen one that's waiting.** After a 4,500 at b, raise the alarm's `reach` to 5, and
   enter another. The map stays `.....!!`.
5. **A count that's dated too old gives no warning.** A 1,600,000 at b from 366 days ago, as when the year is
   mistyped, gets 201 and closes nothing.
6. **One passing station keeps a whole bay open** (settled before). With all of a's and g's samples void, the
   map stays `.......`.
7. **A full store or disk refuses a bad count, with 507.** Routine counts spend the reserve too. At 512 MB,
   after 2.6 million samples, counts still closed water. After a restart, counts and a new emergency got 507.
   At 128 MB, a count in the largest bay got 507 while `/healthz` said `ok`. And a closure that a full disk kept
   from being saved went from `XXX` back to `...`, with no signatures, when the clock moved again.
8. **A sample can be impossible to void.** With 900 emergencies cleared on the same 2,000 samples, voiding one
   got 507 both times, and the water stayed open. A real bay is unlikely to get there.

**Clean water can stay closed**
1. **A withdrawal doesn't put open water back** (open in NOTES.md). Declaring and withdrawing the spill gives
   `RRRRR..`. With a new station at 1,0 it gives `????R..`, until that station has 15 samples, though the water
   would have stayed open. The ticket says "no wait and no fresh samples", but SPEC.md backs the program.
2. **A mistyped count prolongs a true alarm.** At b, enter a true 4,500 from 9 days ago and a mistyped one from
   an hour ago, and void the second. A 2 from 3 days ago no longer clears it. Only withdrawing the true alarm helps.
3. **A mistyped count can fail a station for longer than its alarm.** In the bay `...`, with `min_samples` 2,
   enter a 2 and a 4,500. After the voiding and the withdrawal the map is still `XXX`, until it has two samples.

### What's called proved
In a copy, I made five slips at once, and `stet prove` still passed: the public map is read as it was saved,
and not for the present; a voiding isn't saved; new limits aren't saved; stamps have the wrong name; and the mean
that's shown is a tenth of the true one. The program has none of these faults, but README.md didn't say that
they're outside the proofs, except for a withdrawal's name. The next commit does.

## 2027-01-08, of 54731f9

The code is the same as in the review above, so I looked where that one didn't, and don't repeat its findings.
There are three bugs. None gives a wrong status for a cell, or loses data.

**Tried,** on the built server:
- Accounts: odd and look-alike names, logging out, a dismissed officer's repeat, requests from another site, and
  replacing the administrator.
- Requests with misspelt or doubled fields, times from the year 0, the longest batch, and pages of tied samples.
- What covers what in the pictures, and lines drawn from either end.
- Data from two earlier builds (7289553 and 73be586), with 60 random bays each, and kills during the first start.
  Every bay, sample, review and picture read as before. An earlier build refuses data that it can't keep.
- Each data file removed, cut short or changed by a bit; the folder linked, replaced or removed; and a second server
  on it. Damage that mattered stopped the start, or gave 500 for the one review that it touched.
- Moving the running server's clock, with 3,400 bays and with the largest. All 3,400 were redrawn in about 4 s at
  midnight, and 7 s when it went back. With two of the largest, starting took 2 s after a month's outage, 15 s after
  a year's and 79 s after ten years'. Just after a jump of ten years, a count got 503.
- 12 callers who opened and closed bays 6,649 times as the clock jumped, and counts among 100 public readers.

### Bugs
I worked out 1 and 3 from the SVG's shapes and their order, and didn't draw them.

1. **The pictures can hide a whole closure under a passing station.** Take an all-water bay of 256 by 256, with the
   ticket's limits and alarm (`reach` 1). Give station b, at 50,50, 29 counts of 2, sign the bay open, and enter
   1,600,000 at b. `…/map` rightly has five `!` cells, and the emergency's ticket says that they have their own
   colour in the pictures. But they're all within 5.4 pixels of b, whose solid blue dot has a radius of 6 and is
   drawn over them. So the public `map.svg` shows open water and a passing station, with no closed water but in its
   key. The closure review's picture loses its hatching too. With `reach` 0, a bay of 86 by 86 is enough.
2. **Someone who joins with an email address can never be given a role.** `POST /join` with the name
   `fay@agency.gov` gets 200, and she can log in. The administrator's `PUT /staff/fay@agency.gov` should appoint her,
   since README.md has anyone join and the administrator appoint, and gives no rule for names. Or else joining should
   refuse the name. It gets 404 `not_found`, as if she had no account. So do `fay%40agency.gov` and her member id,
   and the name still does after a restart. `fay@lab` is the same. She has to guess why, and join again.
3. **A passing station hides a failing one on the same cell.** In the bay `.......`, with `min_samples` 1, add
   `bottom` and then `surface`, both at 3,0. Enter 900 at the first and 2 at the second. The map is rightly `XXXXXXX`.
   NOTES.md says that the picture shows the stations' names and verdicts. But the passing dot exactly covers the
   failing one, and the names are printed on top of each other, so it shows a closure with no failing station.

### For the owner to decide
I saw each of these. The bay is the one in the cases of "Withdraw a mistaken emergency", signed open, with no alarm.
Items 3 to 6 use smaller ones.

1. **An emergency that's dated in the wrong year clears on samples from before the spill.** On 8 January 2027,
   declare one at 1,0 with `reach` 3 and `wait_hours` 504, but type its start and end as 7 and 8 January 2026. Ending
   it clears it at once, on samples that are 40 days old, and gives `RRRRR..`. The reopening doesn't mention the
   emergency or those samples, and two signatures open it. Its dates can't be corrected, so declare another.
2. **A clearing depends on the order in which counts are entered.** Declare the spill, and end it 9 days ago. Counts
   of 2 at a and g, from 3 days and 1 day ago, clear it. Then enter a 900 at a from 2 days ago. It's one of a's
   latest two, so entered first it would have kept the emergency waiting. The water stays `R`, and is signed open.
   The ticket does say that later counts don't undo a clearing, but this one was taken earlier.
3. **An administrator can't be replaced, and no password can be changed.** A new `ADMIN_PASSWORD` is ignored, and
   the old one still works. A new `ADMIN_NAME` adds a second administrator, whose `DELETE /staff/root` gets 204.
   But root could still log in, appoint both signers and open a bay. So a leaked password works for good.
4. **A station can be removed while its last sample is in the laboratory.** That sample's 9,000 then gets 400
   `unknown_station`, and none of its batch is saved. The water stays open, and the name can't be added again.
5. **`/healthz` says `ok` while nothing can be saved.** With the data folder replaced or removed under the running
   server, a count of 900 got 503 and the water stayed open. The log does say why.
6. **A diagonal line's cells depend on which end comes first.** In open water, a station at 1,0 guards a line from
   4,4 to 0,0, but not one from 0,0 to 4,4. In the rows `.#` and `..`, a line from 0,0 to 1,1 is accepted, and its
   reverse gets 400 `not_in_water`. `GET /bays/:bay` shows each line's cells and guards, so check there.
