# Shellfish Bed Boundaries

An HTTP service that turns water sample histories into harvest boundaries. A laboratory enters
bacteria counts, and each station is tested against its bay's limits. A closure spreads through the
water from each failing station, as far as the lines that passing stations guard. It applies at once.
Water that's clean again is proposed for reopening, and opens when a field officer and then an agency
head have signed. A new bay starts closed. NOTES.md has the finer rules.

## Run it

    stet build
    ADMIN_NAME=root ADMIN_PASSWORD='a long password' tmp/main

It listens on `HOST` and `PORT` (127.0.0.1:8080), and keeps its data in the folder `DATA` (data/).
This opens a small cove, and then closes its creek:

```sh
call() { curl -s -X "$2" "127.0.0.1:8080$3" -H "Authorization: Bearer $1" ${4:+--json "$4"}; echo; }
field() { sed "s/.*\"$1\":\"\([^\"]*\)\".*/\1/"; }
enter() { curl -s "127.0.0.1:8080$1" -d "name=$2&password=a+long+password" | field token; }

root=$(enter /login root) lab=$(enter /join lab) fay=$(enter /join fay) hal=$(enter /join hal)
call $root PUT /staff/lab '{"role":"laboratory"}'
call $root PUT /staff/fay '{"role":"field_officer"}'
call $root PUT /staff/hal '{"role":"agency_head"}'

call $hal POST /bays '{"name":"cove","rows":[".....","#...#"],"limits":{"typical":14,"high":43,
  "max_percent_high":10,"min_samples":1,"max_samples":30,"max_age_days":365}}'
call $fay POST /bays/cove/stations '{"name":"creek","at":{"x":0,"y":0}}'
call $fay POST /bays/cove/stations '{"name":"mouth","at":{"x":2,"y":0}}'
call $fay POST /bays/cove/lines '{"name":"bar","points":[{"x":2,"y":0},{"x":2,"y":1}]}'
call $fay POST /bays/cove/leases '{"name":"west","grower":"Wes","from":{"x":0,"y":0},"to":{"x":1,"y":1}}'

count() {
  sleep 1
  call $lab POST /bays/cove/samples \
    "{\"samples\":[{\"station\":\"$1\",\"count\":$2,\"taken_at\":\"$(date -u +%FT%TZ)\"}]}"
}

count creek 2; count mouth 4.5
id=$(call $fay GET /bays/cove/proposal | field id)
call $fay POST /bays/cove/reviews/$id/sign
call $hal POST /bays/cove/reviews/$id/sign
curl -s 127.0.0.1:8080/bays/cove/map    # {"rows":[".....","#...#"]}

count creek 900
curl -s 127.0.0.1:8080/bays/cove/map    # {"rows":["XXX..","#XX.#"]}
```

A station is judged on its latest `max_samples` valid samples of the last `max_age_days`. It fails if
their geometric mean is over `typical`, or more than `max_percent_high` percent of them are over `high`.
Otherwise it passes if there are at least `min_samples`. Counts are per 100 mL, to one decimal place.

On a map, x counts from the west and y from the north, starting at 0.

| Symbol | Status | Meaning |
|-|-|-|
| `#` | `land` | |
| `.` | `open` | Harvesting is allowed |
| `X` | `closed_polluted` | A failing station reaches it |
| `?` | `closed_unsampled` | There are too few samples to open it |
| `R` | `closed_in_review` | It's clean, and waiting for signatures |

## Routes

`…` stands for `/bays/:bay`.

| Who | Route | What it does |
|-|-|-|
| Anyone | `GET /bays`, `…/map`, `…/map.svg`, `…/cells/:x/:y` | The map that's in force |
| Anyone | `POST /join`, `/login`, `/logout`; `GET /healthz` | Accounts, which start with no role |
| Administrator | `GET /staff`; `PUT`, `DELETE /staff/:name` | Appoint and dismiss staff |
| Agency head | `POST /bays`; `PUT …/limits` | Set up a bay and its limits |
| Field officer | `POST …/stations`, `…/lines`, `…/leases`; `DELETE` each by `/:name` | Lay it out |
| Laboratory | `POST …/samples`, `…/samples/:id/void` | Enter counts, or void one with a `reason` |
| Any role | `GET …`, `…/stations/:name/samples` | The layout, the verdicts and the counts |
| Any role | `GET …/proposal`, `…/reviews`, `…/reviews/:id`, `…/reviews/:id/map.svg` | Each change, with its map and affected growers |
| Field officer, agency head | `POST …/reviews/:id/sign`, `…/reviews/:id/send-back` | Sign, or send a reopening back with a `reason` |

Samples and reviews are listed newest first. Pass a page's `next` as `?from=` for the one after it.
A bay may have 256 by 256 cells, 200 stations, 100 lines of 100 points and 1,024 cells, and 1,000
leases. A batch may have 1,000 samples, `max_samples` may be 100, and `max_age_days` 3,660.

## What's proved

- When the map is redrawn, all the water that a failing station reaches is closed, and nothing opens.
- A failing station's closure never crosses land or passes a guarded line.
- A line is guarded exactly when it has a station and all of its stations pass. A station passes
  exactly when it has enough counts and they meet both limits.
- A redrawn map gives each cell one status, which is `land` just where there's no water.
- Only water that's marked as waiting for signatures can be opened. It's only marked so if every station
  that reaches it passes, and its body of water has a passing station.
- A review's agency signature is added only in an agency head's role, after a different member has
  signed in a field officer's.

**Checked on every change,** which is refused otherwise: a cell opens only with the second signature on a
review of that cell; people sign for themselves, in the role that they hold; the saved map follows the
saved evidence; and only the laboratory enters or voids a count, which is never altered or removed.

**Only tested:** that clean water does stay open, or get proposed for reopening;
picking each station's recent valid samples, redrawing as they grow old, tracing lines,
finding affected growers, superseding a reopening, the other permissions, the replies and pictures, and
surviving crashes and races.
