# Notes

## Open questions
None.

## Rules that must always hold
1. Water that a failing station can reach is closed at once, with nobody's signature.
2. No cell reopens until a field officer and an agency head, two people, have signed for that cell.
3. No cell reopens without enough valid samples, within the limits, at every station that reaches it.
4. A station with too few samples never guards a boundary.
5. A closure never spreads across land, and a failing station's never passes a guarded line.
6. Every water cell has exactly one status.
7. Only the laboratory enters or voids a count, and no count is ever altered or lost.
8. A station is judged on all of its latest valid samples, and on none that's void, too old or another's.
9. The public map follows the samples that are in date now, whichever way the clock has moved. It opens
   nothing that the saved one has closed, and only two signatures open water.
10. A review has exactly the cells that change, and names every lease on them and no other.
11. A bay's record of reviews is kept whole, and within README.md's sizes it never stops a count from
    closing water.
12. No sample is accepted from more than five minutes in the future.
13. An emergency's water closes at once, and none of it is open or proposed for reopening until the
    emergency is cleared or withdrawn.
14. An emergency is cleared only on valid, clean samples from after its wait, at every station in its
    water. Time alone never clears one.
15. An emergency closes only water within its reach, and never across land.
16. No emergency is ever removed, and a bay's limit on them never refuses a count or a voiding.
17. Only an agency head withdraws an emergency.
18. A withdrawal is final, and stays on record with who made it, when and why. A withdrawn emergency
    never clears.
19. No cell is `closed_emergency` on account of a withdrawn emergency.
20. A valid count over the alarm never loses its closure because another count is taken back.
21. A high count that was taken among the samples that cleared an emergency has it judged again, however
    late it's entered.
22. A replaced administrator can appoint and dismiss nobody.

## Other rules
- The laboratory doesn't sign. Its review is entering counts, and voiding those that it doesn't stand
  behind. A count acts as it's entered.
- A mean or a share of high samples that equals its limit passes.
- A station can fail on too few samples. It stays failing until it passes on enough, even if the bad
  ones grow old or are voided.
- Too few samples close open water only when no passing station is left in that body of water. Short of
  that, the station stops guarding, and blocks reopening wherever its closure would reach.
- Samples may be any time apart.
- A line's guards are the stations that stand on it. A guarded line's own water is closed where a
  closure touches it.
- A field officer is trusted with the layout, and the agency head with the limits. Neither needs a second
  signature, though either can shrink a later closure.
- Anyone may sign up, and nobody has a quota.
- The public picture shows the stations' names and verdicts, and the guarded lines. Counts, growers and
  reviews are for staff.
- Nothing that's drawn on a picture hides a closure or what a review changes, even if that's one cell.
- A closure passes between cells that share a side, and never through a corner.
- A count under 1 is taken as 1 in the geometric mean, so that a 0 can't hide the others.
- A sample counts until the end of the UTC day that's `max_age_days` after the day it was taken.
- A sample that's dated ahead counts at once, even one that was saved when a day was allowed. One
  that was dated by a fast clock goes on counting once the clock is put right, until it's voided.
- A second valid sample with the same station and time is refused.
- A batch of samples is saved whole or not at all, and is judged once it's all in.
- Voiding is final. To correct a count, void it and enter it again.
- A failure that comes and goes while the server is down, as samples grow old, still closes its water.
- After an outage the server redraws each day that it missed, and only then starts to listen.
- When the clock goes back, each bay is redrawn for the present, and what that closes gets its review.
  That takes about a second on a running server, and on a restart comes before it listens.
- If the clock has changed a map and that isn't saved yet, a read waits up to 3 s for it, and then answers
  anyway. A closure that couldn't be saved, as on a full disk, lapses if the clock moves away again first.
- A failing station can't be removed. A removed station keeps its samples, and if it has any, its name
  can't be used again.
- A line may start and end ashore, but its water has to be one unbroken run. A closure goes around a
  line that leaves a gap.
- A bay can't be removed, and its grid can't be changed.
- A pending reopening is superseded, and its signature lost, if its cells, its resulting map, its
  affected leases or the limits change, even just the alarm. The map includes the stations, their verdicts
  and the guarded lines. New samples that change none of those leave it alone, and it goes on showing the
  stations' figures from when it was proposed.
- A superseded reopening is kept only if somebody had signed it. Otherwise its id gets 404, for good.
- A field officer's signature on a pending review lapses while they don't hold that role. The review
  still names them, but its stage is `awaiting_field`, and another officer may sign in their place.
- A reopening that's sent back is proposed again with no signatures, if its water is still clean. A
  closure can't be sent back.
- A member has one role, for all bays. The administrator is trusted with all appointments, including
  their own, and to give no person two accounts.
- An emergency's terms can't be changed, nor can an end that somebody gave.
- Samples that are too old for a verdict may clear an emergency. Its water only reopens on ones in date.
- A withdrawal opens no water. What was open goes to `R`, or to `?` if a station that reaches it has too
  few samples.
- A withdrawal leaves the review of the emergency's closure on record, and brings back no signature that
  the emergency superseded. It isn't a signature itself, and whoever made it may sign the reopening.
- A second end gets `already_ended`, whatever its time, or `already_withdrawn` if the emergency has since
  been withdrawn. An end may equal `began_at`.
- The newest emergency, or a station's newest alarm, is the last to be declared, whenever it began.
- An alarm is declared and ended by whoever entered the count that declared it, and at that time, even if
  it takes a withdrawn one's place. One that's declared by hand with the reason `alarm` isn't an alarm.
- The counts that a withdrawal leaves get their new alarm even if they've grown too old, their station has
  been removed, or the bay's alarm has been changed or turned off.
- A count never joins an alarm that was cleared when it was entered, even if it undoes that clearing.
- Limits that are set without an `alarm` turn it off.
- A voiding or a late count can leave a bay with over 100 active or waiting emergencies. Declaring is
  refused until there are fewer.
