# Notes

## Open questions
SPEC.md leaves these open. Each has the answer that the service gives today.

- **Does the laboratory sign too?** No. The spec names "both signatures", so the laboratory's review
  is entering counts and voiding those that it doesn't stand behind. A count acts as it's entered.
- **What are "typical" and "high"?** The geometric mean, and the share of samples over a high mark.
  A value that equals its limit passes.
- **Can a station fail on too few samples?** Yes, since a bad count shouldn't wait for more. It then
  stays failing until it passes on enough samples, even if the bad ones grow old or are voided.
- **Do too few samples close open water?** Only once no passing station is left in that body of
  water. Short of that, the station stops guarding, and blocks reopening wherever its closure would
  reach.
- **Which stations guard a line?** Those that stand on it. It needs at least one, and all must pass.
- **Is a guarded line's own water closed?** Yes, where a closure touches it. Otherwise a line between
  two closures would be a strip of open water.
- **Does a change of layout or limits need a second person?** No. It opens nothing, but it can shrink a
  later closure. One field officer can remove a station that isn't failing, or draw a line close around
  a station and on to a passing one far away. The alternative is to review those changes too.
- **What if the clock runs days fast and is then put right?** The map stays as it was drawn until the
  bay's next change. So water that was signed open, as a bad sample aged early, stays open until then.
  The alternative is to redraw every bay when the clock goes back.
- **Should anything be limited or archived, to keep room for counts?** Nothing is. Anyone may sign up,
  and every closure, and every reopening that's signed or sent back, keeps its map in memory: 0.2 to
  1.4 MB on the largest bay. Once the store is full, counts get 507 on all but tiny bays (16 by 16 fit,
  and 32 by 32 didn't), and so do tighter limits. Their water then stays open. The alternatives are
  quotas, sign-up by invitation, or keeping old reviews on disk.
- **Is the map public?** Yes, and its picture has the stations' names and verdicts and the guarded lines.
  Counts, growers and reviews are for staff.

## Rules that must always hold
1. Water that a failing station can reach is closed at once, with nobody's signature.
2. No cell reopens until a field officer and an agency head, two people, have signed for that cell.
3. No cell reopens without enough valid samples, within the limits, at every station that reaches it.
4. A station with too few samples never guards a boundary.
5. A closure never spreads across land, or past a guarded line.
6. Every water cell has exactly one status.
7. Only the laboratory enters or voids a count, and no count is ever altered or lost.
8. A station is judged on all of its latest valid samples, and on none that's void, too old or another's.
9. The public map follows the evidence as it stands, and opens nothing that the saved one has closed.
10. A review has exactly the cells that change, and names every lease on them and no other.
11. A bay's record of reviews is kept whole, and within README.md's sizes it never stops a count from
    closing water.
12. No sample is accepted from more than five minutes in the future.

## Other rules
- A closure passes between cells that share a side, and never through a corner.
- A count under 1 is taken as 1 in the geometric mean, so that a 0 can't hide the others.
- A sample counts until the end of the UTC day that's `max_age_days` after the day it was taken.
- A sample that's dated ahead counts at once. So does one that was saved when more was allowed, or while
  the clock ran fast. It can hide newer counts until its time comes, unless the laboratory voids it.
- A second valid sample with the same station and time is refused.
- A batch of samples is saved whole or not at all, and is judged once it's all in.
- Voiding is final. To correct a count, void it and enter it again.
- A failure that comes and goes while the server is down, as samples grow old, still closes its water.
- After an outage the server redraws each day that it missed, and only then starts to listen.
- A failing station can't be removed. A removed station keeps its samples, and if it has any, its name
  can't be used again.
- A line may start and end ashore, but its water has to be one unbroken run. A closure goes around a
  line that leaves a gap.
- A bay can't be removed, and its grid can't be changed.
- A pending reopening is superseded, and its signature lost, if its cells, its resulting map, its
  affected leases or the limits change. The map includes the stations, their verdicts and the guarded
  lines. New samples that change none of those leave it alone, and it goes on showing the stations'
  figures from when it was proposed.
- A superseded reopening is kept only if somebody had signed it. Otherwise its id gets 404.
- A field officer's signature on a pending review lapses while they don't hold that role. The review
  still names them, but its stage is `awaiting_field`, and another officer may sign in their place.
- A reopening that's sent back is proposed again with no signatures, if its water is still clean. A
  closure can't be sent back.
- A member has one role, for all bays. The administrator is trusted to give no person two accounts.
