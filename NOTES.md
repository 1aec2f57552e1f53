# Notes

## Open questions
None.

## Rules that must always hold
1. Water that a failing station or an emergency reaches is closed at once, with nobody's signature.
2. No closure spreads across land. A failing station's never passes a guarded line, and an emergency's
   never goes beyond its reach.
3. A station with too few samples never guards a boundary.
4. No cell reopens until a field officer and an agency head, two people, have signed for that cell, and
   every station that reaches it has enough valid samples, within the limits.
5. Every water cell has exactly one status.
6. The public map follows the samples that are in date now, whichever way the clock has moved. It opens
   nothing that the saved one has closed.
7. Only the laboratory enters or voids a count, and no count is ever altered or lost.
8. No sample is accepted from more than five minutes in the future.
9. A station is judged on all of its latest valid samples, and on none that's void, too old or another's.
10. A review has exactly the cells that change, and names every lease on them and no other.
11. A bay's record of reviews is kept whole, and no emergency is ever removed.
12. Within README.md's sizes, the reviews never stop a count from closing water. A bay's limit on
    emergencies never refuses a count or a voiding.
13. None of an emergency's water is open or proposed for reopening until it's cleared or withdrawn.
14. An emergency is cleared only on valid, clean samples from after its wait, at every station in its
    water. Time alone never clears one.
15. A high count that was taken among the samples that cleared an emergency has it judged again, however
    late it's entered.
16. Only an agency head withdraws an emergency. That's final, and stays on record with who did it, when
    and why. A withdrawn emergency never clears, and no cell is `closed_emergency` on its account.
17. A valid count over the alarm never loses its closure because another count is taken back.
18. A replaced administrator can appoint and dismiss nobody.

## Other rules

### People
- Nobody has a quota. A member has one role, for all bays.
- The administrator is trusted with all appointments, including their own, and to give no person two
  accounts. A field officer is trusted with the layout, and the agency head with the limits. Neither needs
  a second signature, though either can shrink a later closure.
- The laboratory's review is entering counts, and voiding those that it doesn't stand behind. It doesn't sign.
- The public picture shows the stations' names and verdicts, and the guarded lines.

### Bays
- A bay can't be removed.
- A line's guards are the stations that stand on it. It may start and end ashore, but its water has to be
  one unbroken run.
- A closure passes between cells that share a side, and never through a corner. It goes around a line that
  leaves a gap, and closes a guarded line's own water where it touches it.
- A failing station can't be removed. A removed station keeps its samples, and if it has any, its name
  can't be used again.

### Samples
- A batch is saved whole or not at all, and is judged as soon as it's all in.
- A station's samples may be any time apart, but a second valid one from the same time is refused.
- A sample counts from when it's entered, even if it's dated ahead, until the end of the UTC day that's
  `max_age_days` after the day it was taken.
- A count under 1 is taken as 1 in the geometric mean, so that a 0 can't hide the others.
- A station can fail on too few samples. It stays failing until it passes on enough, even if the bad
  ones grow old or are voided.
- Too few samples close open water only when no passing station is left in that body of water. Short of
  that, the station only stops guarding, and blocks reopening wherever its closure would reach.

### The clock
- After an outage the server redraws each day that it missed, and only then starts to listen.
- When the clock goes back, each bay is redrawn for the present, and what that closes gets its review.
  That takes about a second on a running server, and on a restart comes before it listens.
- If the clock has changed a map and that isn't saved yet, a read waits up to 3 s for it, and then answers
  anyway. A closure that couldn't be saved, as on a full disk, lapses if the clock moves away again first.

### Reviews
- A pending reopening is superseded, and its signature lost, if its cells, its resulting map, its
  affected leases or the limits change, even just the alarm. The map includes the stations, their verdicts
  and the guarded lines. New samples that change none of those leave it alone. If nobody had signed a
  superseded one, its id gets 404.
- A field officer's signature on a pending review lapses while they don't hold that role. The review
  still names them, but its stage is `awaiting_field`, and another officer may sign in their place.
- A reopening that's sent back is proposed again with no signatures, if its water is still clean. A
  closure can't be sent back.

### Emergencies
- An end may equal `began_at`. A second end gets `already_ended`, whatever its time, unless the emergency
  has since been withdrawn.
- Samples that are too old for a verdict may clear an emergency, though they can't reopen its water.
- The newest emergency, or a station's newest alarm, is the last to be declared, whenever it began.
- A voiding or a late count can leave a bay with over 100 active or waiting emergencies. Declaring is
  refused until there are fewer.
- After a withdrawal, water that was open goes to `R`, or to `?` if a station that reaches it has too few
  samples. No signature that the emergency superseded comes back. Whoever withdrew it may sign the reopening.

### Alarms
- Limits that are set without an `alarm` turn it off.
- An alarm is declared and ended by whoever entered the count that declared it, and at that time, even if
  it takes a withdrawn one's place. One that's declared by hand with the reason `alarm` isn't an alarm.
- A count never joins an alarm that was cleared when it was entered, even if it undoes that clearing.
- The counts that a withdrawal leaves get their new alarm even if they've grown too old, their station has
  been removed, or the bay's alarm has been changed or turned off.
