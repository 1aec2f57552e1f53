# Reviews

## 2027-01-08, of d822733

I found no wrong map, lost data, panic or leak. There are two small faults in the pictures, and some gaps
for the owner to decide.

**Tried,** on the built server:
- 472 random bays of 90 steps each, with land, lines, leases, counts, voidings, limits, signatures, alarms,
  emergencies and withdrawals, and 34 kills. Every map, review and emergency matched a separate model.
- Odd times, counts, reasons, names and cursors; each role and a stranger; another bay's ids; repeats;
  withdrawals that race each other and a clearing; kills while busy; and a journal cut short, which is refused.
- Bays of 256 by 256, open and winding, with 200 stations, 100 lines, up to 1,000 leases and 300 emergencies.
  No request that I timed took over 0.6 s. Also a full store, at 128 MB and 512 MB.
- In simulation, alarms and withdrawals as the clock jumps and is put right, and a full disk.

### Bugs
Both are minor. I read them in the SVG's text, as this machine can't draw one.

1. **A guarded line of one cell isn't in the pictures.** Take the rows `#.#`, `#.#` and `#.#`, a passing
   station at 1,1, and a line from 0,1 to 2,1, which is shore to shore. `GET /bays/:bay` says that it's
   guarded, and NOTES.md says that the picture shows guarded lines. But `map.svg`, and the review's, gain only
   `<polyline points='96,96' …/>`, which draws nothing. So a reviewer sees no boundary there.
2. **A station's name is cut off at the east edge.** In a bay 256 cells wide, add `east-point` at 255,1.
   NOTES.md says that the picture shows the stations' names. This one starts 17 pixels from the picture's edge,
   which is room for two or three letters.

### For the owner to decide
I saw each of these. Each follows a ticket, README.md or NOTES.md, but could hurt someone. Unless it says
otherwise, the bay and the alarm are those in the cases of "Withdraw a mistaken emergency", signed open.

**Bad water can be open**
1. **Withdrawing a mistaken alarm also lifts a true one** (open in NOTES.md). At b, enter 4,500 from 5 days
   ago, and void it. Enter the right 4.5, and a true 1,600,000 from 2 hours ago. Withdrawing the one emergency
   gives `.....RR`, and two signatures open it. The review shows b as passing, with one high sample and a mean
   of 3.23. Had the withdrawal come before the 1,600,000, the map would be `.....!!`. I'd settle this one first.
2. **A sample dated by a fast clock clears later alarms at once.** In the bay `...`, with limits so loose that
   only the alarm closes it, enter a 2 while the clock is ten days fast. Once it's put right, a 1,600,000 from
   an hour ago raises an alarm that's already `cleared`, and the water stays open.
3. **The agency head signs on old figures.** With no alarm, in a bay that isn't open yet, a 1,600,000 at a comes
   between the two signatures. The station still passes, the review still shows no high sample, and it opens.
4. **A wider alarm doesn't widen one that's waiting.** After a 4,500 at b, raise the alarm's `reach` to 5, and
   enter another. The map stays `.....!!`.
5. **A count that's dated too old gives no warning.** A 1,600,000 at b from 366 days ago, as when the year is
   mistyped, gets 201 and closes nothing.
6. **One passing station keeps a whole bay open** (settled before). With all of a's and g's samples void, the
   map stays `.......`.
7. **A full store or disk refuses a bad count, with 507.** Routine counts spend the reserve too. At 512 MB,
   after 2.6 million samples, counts still closed water. After a restart, counts and a new emergency got 507.
   At 128 MB, a count in the largest bay got 507 while `/healthz` said `ok`. And a closure that a full disk kept
   from being saved went from `XXX` back to `...`, with no signatures, when the clock moved again.
8. **A sample can be impossible to void.** With 900 emergencies cleared on the same 2,000 samples, voiding one
   got 507 both times, and the water stayed open. A real bay is unlikely to get there.

**Clean water can stay closed**
1. **A withdrawal doesn't put open water back** (open in NOTES.md). Declaring and withdrawing the spill gives
   `RRRRR..`. With a new station at 1,0 it gives `????R..`, until that station has 15 samples, though the water
   would have stayed open. The ticket says "no wait and no fresh samples", but SPEC.md backs the program.
2. **A mistyped count prolongs a true alarm.** At b, enter a true 4,500 from 9 days ago and a mistyped one from
   an hour ago, and void the second. A 2 from 3 days ago no longer clears it. Only withdrawing the true alarm helps.
3. **A mistyped count can fail a station for longer than its alarm.** In the bay `...`, with `min_samples` 2,
   enter a 2 and a 4,500. After the voiding and the withdrawal the map is still `XXX`, until it has two samples.

### What's called proved
In a copy, I made five slips at once, and `stet prove` still passed: the public map is read as it was saved,
and not for the present; a voiding isn't saved; new limits aren't saved; stamps have the wrong name; and the mean
that's shown is a tenth of the true one. The program has none of these faults, but README.md didn't say that
they're outside the proofs, except for a withdrawal's name. The next commit does.
