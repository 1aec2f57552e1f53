# Shellfish Bed Boundaries

This is an HTTP service for an agency that decides where oysters may be harvested. It keeps a map of each
bay, which anyone can read, and closes the water that isn't shown to be clean.

A laboratory enters bacteria counts from sampling stations, and each station is tested against its bay's
limits. When a station fails, a closure spreads from it through the water at once, as far as the boundary
lines that passing stations guard. Water that's clean again is proposed for reopening, and opens when a field
officer and then an agency head have signed. An emergency, such as a broken sewer, closes water whatever the
counts are.

Before you rely on it, read [Known limits](#known-limits) and [What's proved](#whats-proved). NOTES.md has the
finer rules, and AGENTS.md is for whoever changes the code.

## Run it

Build the server, and start it with a name and a password for its administrator:

    stet build
    ADMIN_NAME=root ADMIN_PASSWORD='a long password' tmp/main

It listens on 127.0.0.1:8080, and keeps its data in the folder data/. You can change those with `HOST`, `PORT`
and `DATA`. A full store refuses counts, so give it enough memory with `STET_MEMORY` (see [Room](#room)).

Then run this example in another terminal, on a server that has no data yet. It appoints the staff and lays
out a small cove, which starts closed. Two clean counts and two signatures open the cove, and then a high count
closes its creek.

```sh
call() { curl -s -X "$2" "127.0.0.1:8080$3" -H "Authorization: Bearer $1" ${4:+--json "$4"}; echo; }
field() { sed "s/.*\"$1\":\"\([^\"]*\)\".*/\1/"; }
enter() { curl -s "127.0.0.1:8080$1" -d "name=$2&password=a+long+password" | field token; }

root=$(enter /login root) lab=$(enter /join lab) fay=$(enter /join fay) hal=$(enter /join hal)
call $root PUT /staff/lab '{"role":"laboratory"}'
call $root PUT /staff/fay '{"role":"field_officer"}'
call $root PUT /staff/hal '{"role":"agency_head"}'

call $hal POST /bays '{"name":"cove","rows":[".....","#...#"],"limits":{"typical":14,"high":43,
  "max_percent_high":10,"min_samples":1,"max_samples":30,"max_age_days":365}}'
call $fay POST /bays/cove/stations '{"name":"creek","at":{"x":0,"y":0}}'
call $fay POST /bays/cove/stations '{"name":"mouth","at":{"x":2,"y":0}}'
call $fay POST /bays/cove/lines '{"name":"bar","points":[{"x":2,"y":0},{"x":2,"y":1}]}'
call $fay POST /bays/cove/leases '{"name":"west","grower":"Wes","from":{"x":0,"y":0},"to":{"x":1,"y":1}}'

count() {
  sleep 1
  call $lab POST /bays/cove/samples \
    "{\"samples\":[{\"station\":\"$1\",\"count\":$2,\"taken_at\":\"$(date -u +%FT%TZ)\"}]}"
}

count creek 2; count mouth 4.5
id=$(call $fay GET /bays/cove/proposal | field id)
call $fay POST /bays/cove/reviews/$id/sign
call $hal POST /bays/cove/reviews/$id/sign
curl -s 127.0.0.1:8080/bays/cove/map    # {"rows":[".....","#...#"]}

count creek 900
curl -s 127.0.0.1:8080/bays/cove/map    # {"rows":["XXX..","#XX.#"]}
```

## Verdicts and maps

A station is judged on its latest `max_samples` valid samples of the last `max_age_days`. It fails if
their geometric mean is over `typical`, or more than `max_percent_high` percent of them are over `high`.
Otherwise it passes if there are at least `min_samples`. Counts are per 100 mL, to one decimal place.

On a map, x counts from the west and y from the north, starting at 0.

| Symbol | Status | Meaning |
|-|-|-|
| `#` | `land` | There is no water |
| `.` | `open` | Harvesting is allowed |
| `X` | `closed_polluted` | A failing station reaches it |
| `!` | `closed_emergency` | An emergency reaches it, and isn't cleared. Only `X` outranks this |
| `?` | `closed_unsampled` | There are too few samples to open it |
| `R` | `closed_in_review` | It's clean, and waiting for signatures |

The server also draws each map as an SVG picture. There a passing station is a circle, a failing one is a square,
and one with too few samples is a diamond. The water's colour shows through these outlines, their names and
the guarded lines. A review's hatching crosses every cell that it changes.

## Routes

In this table, `…` stands for `/bays/:bay`. A review is the record of one closure or reopening, and a bay's
proposal is the reopening that's waiting for signatures.

| Who | Route | What it does |
|-|-|-|
| Anyone | `GET /bays`, `…/map`, `…/map.svg`, `…/cells/:x/:y` | The map that's in force |
| Anyone | `POST /join`, `/login`, `/logout`; `GET /healthz` | Accounts, which start with no role |
| Administrator | `GET /staff`; `PUT`, `DELETE /staff/:name` | Appoint and dismiss staff |
| Agency head | `POST /bays`; `PUT …/limits` | Set up a bay and its limits |
| Field officer | `POST …/stations`, `…/lines`, `…/leases`; `DELETE` each by `/:name` | Lay it out |
| Laboratory | `POST …/samples`, `…/samples/:id/void` | Enter counts, or void one with a `reason` |
| Any role | `GET …`, `…/stations/:name/samples` | The layout, the verdicts and the counts |
| Any role | `GET …/proposal`, `…/reviews`, `…/reviews/:id`, `…/reviews/:id/map.svg` | Each change, with its map and affected growers |
| Field officer, agency head | `POST …/reviews/:id/sign`, `…/reviews/:id/send-back` | Sign, or send a reopening back with a `reason` |
| Field officer, agency head | `POST …/emergencies`, `…/emergencies/:id/end` | Declare an emergency, or give its `ended_at` |
| Agency head | `POST …/emergencies/:id/withdraw` | Withdraw a mistaken one, with a `reason` |
| Any role | `GET …/emergencies`, `…/emergencies/:id` | Each emergency, and what it's waiting for |

Samples, reviews and emergencies are listed newest first. Pass a page's `next` as `?from=` to go on, and set
`limit` to have 1 to 200 on a page.

A bay may have 256 by 256 cells, 200 stations, 100 lines of 100 points and 1,024 cells, and 1,000
leases. A batch may have 1,000 samples, `max_samples` may be 100, and `max_age_days` 3,660.

A sample may be dated up to five minutes ahead of the server's clock, to the millisecond. If it's any later,
its whole batch gets 400 `in_future`. A voiding is final, so to correct a count, void it and enter it again.

**If the clock has been fast, the laboratory should void the samples that were dated by it,** and enter
them again with their true times. They go on counting once the clock is put right. As a station's latest,
they can hide a bad count that's taken today, or clear an emergency.

## Accounts

A name has 1 to 64 bytes, and names that differ only in case are the same. **It can't have an `@`,** since we
can't confirm an email address. Nor can it have a `/` or an invisible character, begin or end with a space, or be
`.` or `..`. Joining with such a name gets 400 `bad_name`.

**If the administrator's password leaks, restart with a new `ADMIN_NAME` and `ADMIN_PASSWORD`.** That replaces
the administrator. Every earlier one loses that power for good, even with an old token. Starting with no name,
or with one that any account has, changes nothing, so a new password alone is ignored.

Then log in as the new one and read `GET /staff`, which also shows that the name was free. Accounts, staff roles
and signatures stay as they are, including any role that an earlier administrator held. So dismiss whoever
shouldn't be there.

## Emergencies

A field officer or the agency head declares an emergency, and later says when it ended. This goes on from the
example above:

```sh
id=$(call $fay POST /bays/cove/emergencies '{"reason":"a sewer broke","at":{"x":4,"y":0},"reach":1,
  "began_at":"2027-01-04T06:00:00Z","wait_hours":48,"clean_samples":2}' | field id)
curl -s 127.0.0.1:8080/bays/cove/map    # {"rows":["XXX!!","#XX.#"]}
call $fay POST /bays/cove/emergencies/$id/end '{"ended_at":"2027-01-05T18:00:00Z"}'
```

Its water is every cell within `reach` steps of `at`, through water cells that share a side. It passes
guarded lines, and stays closed until the emergency is cleared or withdrawn. Until then no station there
can be removed.

`reach` may be 0 to 65,535, `wait_hours` 0 to 2,160 and `clean_samples` 1 to 10. Either time may be five
minutes ahead. With 100 active or waiting emergencies in a bay, not counting alarms, declaring gets 409
`bay_full`.

| `stage` | Meaning |
|-|-|
| `active` | It hasn't been ended |
| `waiting` | It has ended. `waiting_for` names its unsatisfied stations. If its water has no station, add one |
| `cleared` | Every station in its water was satisfied, by the samples in `cleared_on`. Reopening still takes two signatures |
| `withdrawn` | The agency head took it back. `withdrawn` says who and when, and `withdrawn_reason` why |

A station is satisfied when its latest `clean_samples` valid samples are each at most the bay's `high`,
and were taken at least `wait_hours` after `ended_at`. `declared` and `ended` say who did each, and when.

Two things undo a clearing. One is voiding a sample in `cleared_on`. The other is entering a count over the
bay's present `high`, if it was taken after its own station's earliest sample in `cleared_on`, and no later
than the latest there of any station. The emergency is then judged again, once the whole batch is in. Unless
it clears on today's evidence, its water closes, even if it had reopened.

### Alarms

A bay's limits may have an alarm, as in `"alarm":{"count":1000,"reach":1,"wait_hours":24,"clean_samples":1}`,
whose `count` is at least `high`. Entering a count over it, unless that's already too old, declares an
emergency at its station, which began and ended when the sample was taken. If the station's newest alarm
is still waiting, the count joins that one instead, and moves its `ended_at` if it was taken later. Voiding it
undoes neither.

### Withdrawing a mistaken one

```sh
call $hal POST /bays/cove/emergencies/$id/withdraw '{"reason":"wrong creek"}'
curl -s 127.0.0.1:8080/bays/cove/map    # {"rows":["XXXRR","#XX.#"]}
```

The agency head can withdraw an active or waiting emergency, or alarm, with no wait and no fresh samples.
Other emergencies and failing stations still close their water. **Reopening still takes two signatures,**
even if the water was open before. A withdrawal is final, and the emergency stays in the list. Withdrawing
or ending it again gets 409 `already_withdrawn`, and withdrawing a cleared one gets 409 `already_cleared`.

Withdrawing voids no sample, so the laboratory has to void a mistyped count too. If a station's newest
alarm is a withdrawn one, the next count that's entered over the alarm there declares a new one.

An alarm's counts are the one that declared it and those that joined it. Withdrawing it takes back its void
counts, or if none is void, only the one that declared it. **So void a mistyped count first.** If any are left,
the same change declares one new alarm for them, with the same cell, `reach`, `wait_hours` and `clean_samples`.
The earliest taken declares it, and the rest join it. It's the newest emergency, and is judged at once. The
reply is still the withdrawn one.

## Known limits

- **The pictures can leave things out.** A guarded line of one cell isn't drawn, a name at the east edge is cut
  off, and two names on one cell overlap. `GET /bays/:bay` lists every station and line, and says which lines are
  guarded.
- **Nothing warns of a wrong year.** A count that's dated in an earlier year may be too old to close anything, so
  void it and enter it again. An emergency that's dated so may clear on samples from before the spill. Its dates
  can't be corrected, so declare another.
- **A wider alarm doesn't widen one that's waiting.** New counts join the waiting alarm, which keeps its `reach`.
  To close more water, declare an emergency by hand.
- **A reopening shows the figures from when it was proposed.** Read today's in `GET /bays/:bay` before you sign.
  If you send the reopening back, the next one has today's figures.
- **A station can be removed while its sample is in the laboratory.** That count is then refused with 400
  `unknown_station`, and so is the rest of its batch. Ask the laboratory before you remove a station. If it's too
  late, add one with a new name on the same cell, and enter the count there.
- **A diagonal line's cells depend on which end comes first.** So it may have other guards than its reverse, or be
  refused where its reverse isn't. Check its `cells` and `guards` in `GET /bays/:bay`. If they're wrong, remove the
  line, and add it in the other order or with more points.
- **`/healthz` says `ok` even while nothing can be saved.** Watch the server's log too, and look out for writes
  that get 503 or 507. A count that's refused has closed nothing, so the laboratory has to send it again.

## Room

Each review's map, figures and growers are filed on disk, unless it's a bay's pending reopening. Its
signatures stay in memory, and so do bays, samples and accounts. With `STET_MEMORY=512M`, we measured:

| What's kept | How many | Result |
|-|-|-|
| Reviews of a plain bay of 256 by 256 | 10,000 | Counts and limits are accepted. About 100 MB of disk |
| The same, with 200 stations, 100 guarded lines and 1,000 leases | 2,000 | The same, with about 500 MB of disk |
| Reviews of small bays, each sent back with the longest reason | 1,069,000 | Memory is full |
| Samples | 2,476,000 | Memory is full |

So the limit that remains is about a million reviews or 2.4 million samples, less what the bays and
accounts take, or else the disk. Leave the disk a few GB more, for the store's journal and its reserve.
Once memory is full, writes get 507. Counts, voidings, new emergencies, changes of limits and any other
change that closes water may use a small reserve. At both limits above, a count and tighter limits still
closed plain bays of up to 256 by 256. When the reserve is spent they get 507 too, and their water stays
open.

Emergencies stay in memory, and the ids that they were cleared on go on disk. With 300 of them over all of
the largest bay, a change took up to 0.3 s, and up to 0.8 s if it cleared them all on 2,000 samples each.
Any number may be cleared on one sample over time, and voiding it judges them all in one change. That
worked for 4,000 with one sample each, and for 600 with 2,000 each. For 900 of those it got 507. A late
count that's among their samples has the same work to do.

The ids of an alarm's counts go on disk too. Withdrawing an alarm of 100,000 counts took 0.5 s. With 300,000
it ran out of memory, and the alarm stayed.

The scripts in slow/ try the first two rows and the 4,000 emergencies, and take a few minutes. Run each
in an empty folder, with `project` set to this one:

    PROGRAM=$project/tmp/main PORT=8099 URL=http://127.0.0.1:8099 stet run $project/slow/plain_bay.stet

## Upgrading from an earlier build

This build opens data that an earlier one saved. **Take a backup first,** since an earlier build may not be able to
read the data afterwards. The rest of this section only applies if your data has what it describes.

- The first start moves to disk any reviews' maps that were kept in memory. That took 19 s for a full 512 MB.
- If you were left with several administrators, they all stay until you restart with a new `ADMIN_NAME`.
- Someone who joined with an `@` in their name can still log in, but has to join again under another name to be
  given a role.
- A sample that was accepted when it could be dated a day ahead goes on counting.
- A late high count that was entered before such counts undid clearings isn't looked at again.
- An alarm from before alarms recorded their counts has none of those on record, so withdrawing it gives them no new
  alarm. Read its station's counts first, and if one is true, declare an emergency by hand. Counts that have joined
  it since the upgrade do get their new alarm.

## What's proved

`stet prove` proves each statement in the lists below, except where it's said to be only tested. The next two
sections say where the proofs stop, and what else is only tested.

A "redraw" works out a bay's map again. That happens whenever the bay changes, and whenever a sample that the
map rests on grows too old.

**Judging the water**
- A station is judged on its latest `max_samples` valid samples that aren't too old. None of those is
  left out, and none is void, too old, or another station's or bay's.
- A station passes exactly when it has enough counts and they meet both limits. A line is guarded
  exactly when it has a station and all of its stations pass.
- A redraw closes all the water that a failing station reaches, and opens nothing. That closure never
  crosses land or passes a guarded line. Other water closes only for an emergency, or where a whole
  body of water has no passing station.
- Closed water is marked as waiting for signatures exactly when every station that reaches it passes,
  its body of water has a passing station, and it's in no emergency.
- Each cell has one status, which is `land` just where there's no water.

**Emergencies,** for every route and job
- All of an active or waiting emergency's water is `!` or `X`, from the change that saves it on. None of it
  is open, or in a reopening that can be signed.
- Water is `!` only within an active or waiting emergency's reach, which never crosses land. So none is `!`
  on account of a withdrawn one.
- An emergency is cleared only on the latest `clean_samples` valid samples of every station in its water,
  of which there's at least one. Each is from after its wait, and at most `high`. So time alone clears none.
- No emergency stays cleared on a sample that has been voided. When a high count is entered among the samples
  that cleared one, that's either no longer cleared, or cleared on the latest samples as they now stand.
- Withdrawing an alarm takes back none of its valid counts but the one that declared it, and that only if none
  is void. The rest get an alarm with the same cell, `reach`, `wait_hours` and `clean_samples`, which ends no
  earlier than any of them was taken. Recording each count in its alarm as it's entered is only tested.
- No emergency is removed, and its terms never change. Only an alarm's end moves, and only later.
- Only an agency head withdraws an emergency, which is saved with their member id and the time.
- A withdrawn emergency never changes again. So it never clears, and keeps who withdrew it, when and why.

**As the clock moves**
- As time passes, a saved map stays right until a sample that it rests on grows too old. It's then due
  for a redraw.
- The map for any moment follows the samples that are in date then, whichever way the clock has moved,
  and opens nothing that the saved one has closed. So no water is open in a bay whose samples are all
  void or too old. That the public is sent the map for the present moment is only tested.

**Reviews**
- A closure's cells are exactly those that were open and no longer are. A reopening's are exactly those
  that wait for signatures, and its map has just those opened.
- Each names every lease on its cells and no other, with its grower and the number of its cells.
- Saving a redraw adds a review of what it closes, and proposes a reopening if water is waiting. If it
  closes water, it may use a full store's reserve. That every route saves its redraw this way is only tested.

**For every route and job,** including any that's added later (src/rules.stet)
- A change to a bay's samples, limits, layout or emergencies is saved with a map that follows them.
  src/evidence.stet says what that means, without calling the code that draws the map.
- A cell opens only as a review of it gets its second signature. The two are from different members,
  who are a field officer and an agency head at that moment, and each signed for themselves.
- A cell opens only if it's clean, on enough valid samples, at that moment.
- A reopening that can still be signed matches the saved map, leases and limits, and shows the same
  stations, verdicts and guarded lines. The stations' figures may be older.
- A draft, which is a reopening that nobody has signed or sent back, is dropped once it's replaced, so
  drafts can't pile up. No other review is ever removed.
- No review changes what it's about, not even a draft, and a dropped draft's id is never used again.
- Each review is saved with its map, and what's filed on disk is never altered or removed. No change
  saves a review with its map in memory, unless it's a pending reopening.
- No new sample is dated more than five minutes after the change that saves it.
- Only the laboratory enters or voids a count. No count is altered or removed, and a voiding is final.
- Only the administrator appoints staff, and a bay keeps its grid.

**Entering a count**
- The function that enters a count saves it as given. It refuses one only for an unknown station, a time
  over five minutes ahead, or a second sample from the same time.

## Where the proofs stop

- The map is proved to follow what's saved. Apart from a count, it's only tested that what you send is
  saved, and as you sent it: a voiding, limits, the layout, or an emergency, its end or its withdrawal.
- The proofs know people by member id. The name that's shown for who did something is only tested.
- A request can still panic, run out of time or find the disk or the store's memory full. It then saves
  nothing, and the laboratory has to send its count again.
- The proofs take the store's word for its tables and indexes, and the library's for who is signed in.
- They cover data from an earlier build, with two exceptions. Its pending reopening is only known to match
  the map after the bay's redraw at the first start. And any old drafts that it kept stay, in which case the
  proof that drafts don't pile up doesn't apply.
- The time of a change is the store's, which stands still while the clock steps back by up to a minute.
- The proofs don't cover turning a map or a review into JSON or a picture.

Some things are checked as the server runs, instead of being proved. Whenever a station's history is read, it's
checked that no sample comes twice. The store checks that a station has one valid sample for each time, and that
a bay has one pending reopening. A new review's id comes from the store at random, and is checked to be unused.
It's also checked that no emergency is both cleared and withdrawn.

Others are both proved and checked on every change. Those are the rules on signatures, counts, staff, grids,
reviews and an emergency's terms, on who withdraws an emergency, that a withdrawal is final, and that no count
leaves its alarm.

## What's only tested

Besides what's named above, these have tests but no proof.

- **Stations and lines.** Tests check which cells a line covers, that a failing station can't be removed, and the
  geometric mean that's shown, which no verdict uses.
- **Reviews.** They check that the second signature opens all of a review's cells, that routine samples don't
  restart a review, and the stage that a review shows.
- **Emergencies.** They check that one clears as soon as it can, and that only a voiding or a late high count undoes
  that. They also check `waiting_for`, when its stations can be removed, the limit of 100, and which ones can be
  withdrawn.
- **Alarms.** They check which counts raise or join an alarm, and that a withdrawal does take back the counts that
  it should.
- **Accounts.** They check that a replaced administrator has no power, and that whoever can join can be appointed.
- **Pictures.** They work out from the SVG's shapes that nothing hides a closure, a change or a verdict.
- **Outages.** They check that a failure which came and went while the server was down still closes its water, and
  that the first count after a long outage is accepted.
- **The clock.** They check that a clock which is put right gets its closure saved in time, and that a closure which
  was shown is saved before the clock can undo it.
- **Access.** They check the other permissions, and that the public learns nothing of counts, growers, reviews or
  emergencies beyond the map.
- **The rest.** They check how requests are read, the replies, the sizes that the scripts try, opening an earlier
  build's data, and surviving crashes and races.

The whole server is also compared with a plain model of one cove, on generated counts, voidings,
signatures, emergencies, alarms, withdrawals, changes of officer, days, outages and clocks that go back.
