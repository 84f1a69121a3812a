# Holes in a Seabed Survey

An HTTP service, on Postgres, for a survey vessel. Navigators load the readings of each pass, and
quality staff reject noisy stretches. It finds the connected patches of grid cells that lack the
required near, middle or far readings, and proposes straight extra passes, ranked by the shortfall
that they remove per minute of sailing.

## Running it
Build it with `stet build`. It needs Postgres 14 or later, and creates its own tables.

    export ADMIN_TOKEN=$(openssl rand -hex 16)
    DATABASE_URL=postgres://user:password@localhost/seabed tmp/main

To try it on a development database, run `sh kit/bin/with-database tmp/main` instead. It listens on
127.0.0.1:8080, unless you set HOST or PORT. HOSTS lists any other names that it's called by.

ADMIN_TOKEN signs in as account 1, and no route can end it. **To change it,** set a new value and
restart every copy of the server. Tokens that were issued go on working, so after a leak, look through
`GET /accounts` and replace or revoke each account's token too, including account 1's.

## A short session
This needs ADMIN_TOKEN, curl and jq.

```sh
api() { token=$1 path=$2; shift 2; curl -s "127.0.0.1:8080$path" -H "Authorization: Bearer $token" "$@"; echo; }

api $ADMIN_TOKEN /accounts --json '{"name": "nils", "role": "navigator"}'
api $ADMIN_TOKEN /accounts --json '{"name": "kari", "role": "quality"}'
NILS=$(api $ADMIN_TOKEN /accounts/2/token -X POST | jq -r .token)
KARI=$(api $ADMIN_TOKEN /accounts/3/token -X POST | jq -r .token)

api $ADMIN_TOKEN /surveys --json '{"name": "Troll",
  "grid": {"origin_x": 0, "origin_y": 0, "cell_width": 25, "cell_height": 25, "columns": 40, "rows": 8},
  "cable": {"middle_from": 2000, "far_from": 4000},
  "required": {"near": 1, "middle": 1, "far": 1}}'

api $NILS /surveys/1/passes --json '{"name": "L101", "shots": [
  {"number": 1001, "fired_at": "2027-01-07T10:00:00Z", "readings": [
    {"channel": 1, "x": 10, "y": 12.5, "offset": 150},
    {"channel": 240, "x": 510, "y": 14, "offset": 3100}]}]}'

api $KARI /surveys/1/rejections --json '{"reason": "swell noise", "stretch": {
  "first_shot": "2027-01-07T10:00:00Z", "last_shot": "2027-01-07T10:05:00Z", "first_channel": 200}}'

api $NILS /surveys/1/patches
api $NILS '/surveys/1/proposals?knots=4.5&turn_minutes=90&swath=100&near=1&middle=1&far=1'
```

## Routes
Lengths are in metres, with up to three decimals. A reading's `x` and `y` are the point that was
sounded, and its `offset` is the distance from the source to its channel, which decides its range.
Columns count along x and rows along y, from 0. Anyone with a token may use a GET under /surveys.
The name of a survey, an account or a pass has 1 to 100 characters, and can't begin or end with a
space, a tab, a carriage return or a line feed.

| Route | Who | What it does |
|-|-|-|
| `GET`, `POST /accounts` | admin | Lists or adds accounts. A role is `navigator`, `quality` or `admin` |
| `POST`, `DELETE /accounts/:id/token` | admin | Replaces or revokes an account's issued token. Revoking gets 204, or for account 1, 200 with `{"admin_token_still_works": true}` |
| `POST /surveys` | admin | Adds a survey of up to 4,000,000 cells |
| `GET /surveys`, `/surveys/:s` | | Shows surveys |
| `POST /surveys/:s/passes` | navigator | Loads up to 8 MiB of readings. Send a longer pass in pieces, under one name |
| `GET /surveys/:s/passes`, `…/passes/:id` | | Lists passes, or says how many of one's readings are accepted, rejected and outside the grid |
| `DELETE /surveys/:s/passes/:id` | navigator | Removes a pass and frees its shot numbers, so that it can be loaded with corrected positions or times. Its rejections hold their shots |
| `POST /surveys/:s/rejections` | quality | Rejects a stretch of time, on all channels or from `first_channel` to `last_channel` |
| `DELETE /surveys/:s/rejections/:id` | quality | Withdraws a rejection |
| `GET /surveys/:s/rejections` | | Lists rejections |
| `GET /surveys/:s/cells` | | Shows counts and shortfalls, for `columns` by `rows` cells (50 each, up to 200) from `column` and `row` |
| `GET /surveys/:s/patches` | | Lists patches, worst first, and says how complete the survey is |
| `GET /surveys/:s/patches/:column/:row` | | Outlines the patch that has a cell, as runs of cells along its rows |
| `GET /surveys/:s/proposals` | | Ranks extra passes, up to a target if there is one |
| `GET /healthz` | anyone | Says whether the server is up |

Patches and runs are paged by `skip` and `limit`. Other lists take a `limit`, and the last page's
`next` as `after`. A name that a route doesn't take, in the query or the body, gets 400 `unknown_name`
with that name as `field`, even if its value is empty. Only `/healthz` ignores its query.

### Shot numbers
Give each shot its `number` from the vessel's files, from 0 to 1,000,000,000, so that a pass whose
clock was corrected isn't counted twice. In one pass, a number has one time and a time has one number,
or the upload gets 409 `shots_differ`. Remove the pass before you load corrected times. Every shot in
a pass has a number or none has, or the upload gets 409 `numbers_mixed`. A shot's channels may come in
several pieces.

**A pass still counts twice** if its channels are renumbered, or if its times change and it has either
no numbers, new numbers or a new name.

### Correcting a clock
Rejections go by time, so they don't move with a pass. Instead, when a pass is removed, each rejection
*holds* those of its numbered shots that are within the rejection's times. It holds them by survey, pass
name and shot number, until it's withdrawn. An upload gets 409 `was_rejected` if it would add a reading
of a held shot, on one of that rejection's channels, and no rejected stretch has the reading. That's so
outside the grid too. The message names the shot, the channel and the rejection.

1. The navigator removes the pass.
2. Quality staff reject each of its noisy stretches again, at the corrected times. If the readings
   were good after all, they withdraw the old rejection instead.
3. The navigator loads the pass with corrected times, under the same name, numbers and channels.
4. Quality staff may then withdraw the old rejection, which would still reject any reading at its times.

Counts go by time alone, so withdrawing the corrected stretch later lets its readings count.
**This doesn't protect** a pass with no numbers, new numbers, new channels or a new name, or one that was
removed before the server had holds.

### Proposals
To get proposals, describe the vessel: its `knots`, the `turn_minutes` that each pass costs, the
width of its `swath`, and the `near`, `middle` and `far` readings that a pass adds to each cell
under it. You may add a `direction` (`along_rows` or `along_columns`) and a `limit` (10, up to 100).
Each proposal is the best on the gaps that the ones before it would leave.

### Times
On the largest grid, on four cores, a full upload takes about 4 s, the patches 2 s, and each proposal
0.1 s. Rejecting four million readings takes half a minute, and the survey's other changes wait.
Rejecting one channel of 400,000 shots, in a survey with 3,000 rejections, takes 8 s. After 12 other
surveys with as many, it takes 10 s.

A change has five minutes. That's enough to remove a pass of roughly 70 million readings, going by the
90 s that 23 million took, so load a longer line as several passes. Large changes to ten or more
surveys at once can take the database's connections, and keep other callers out.

## Progress, and stopping at a target
The lists of patches and of proposals both have `percent_complete`. It's the share of its required
readings that the survey has, over all cells and ranges, rounded down to three decimals. Only accepted
readings count, and a surplus adds nothing, so it's 100 only when no cell lacks anything. A proposal's
`percent_after` is that figure once it and those before it have been sailed.

If the vessel may leave at an agreed percentage, add a `target_percent`, with or without a cable. It's
above 0 and at most 100, with up to three decimals. To go on with the session above:

```sh
api $NILS '/surveys/1/proposals?knots=4.5&turn_minutes=90&swath=100&near=1&middle=1&far=1&target_percent=85' |
  jq -c '{percent_complete, target_reached, after: [.items[].percent_after], remaining}'
```

That takes two passes, where filling every gap takes three:

```json
{"percent_complete":0.104,"target_reached":true,"after":[50.104,87.604],"remaining":{"near":39,"middle":40,"far":40}}
```

The list ends with the first proposal that reaches the target, which isn't shortened, and is empty if
the survey is there already. It still ends at `limit`, or when no pass would help, so look at
`target_reached`. That's true if the survey is at the target, or the listed proposals would bring it
there, and is left out if there's no target. `remaining` is what the listed proposals would leave.

## Proposals that allow for the cable
Readings fall up to half a cable behind the vessel, and a current pushes them aside. Without
`cable_length`, a proposal takes them to fall under the vessel, and promises more than it will gain.

| Value | What it is |
|-|-|
| `cable_length` | The last channel's offset, from the survey's `far_from` to 100,000. The other two need it. With it, neither it nor `swath` may be over 4,000 times a cell's shorter side |
| `heading` | `forward`, towards higher x or y, or `backward`. If it's left out, both are allowed |
| `tail_drift` | How far the tail is pushed towards higher y on a pass along rows, or higher x along columns, on either heading. It's 0 by default, and at most half of `cable_length` either way. Unless it's 0, it needs a `direction` |

The channel at offset `o` sweeps a strip as long as the line and `swath` wide, which lies `o / 2` astern
and `tail_drift × o / (2 × cable_length)` aside. A range covers a cell if the strips of both of its ends
hold all of it. If no range could cover any cell, the request gets 400 `swath_too_narrow`.
**Partly covered cells earn nothing, so plan again after each pass.**

To go on with the session above:

```sh
api $NILS '/surveys/1/proposals?knots=4.5&turn_minutes=90&swath=100&near=1&middle=1&far=1&cable_length=6000&direction=along_rows&tail_drift=150&limit=1'
```

Its one proposal runs 3 km past the grid, and each range falls a row higher than the one before:

```json
{"rank": 1, "direction": "along_rows", "heading": "forward",
 "start": {"x": 0.000, "y": 50.000}, "end": {"x": 4000.000, "y": 50.000},
 "covers": {"first": {"column": 0, "row": 1}, "last": {"column": 39, "row": 5}},
 "covers_by_range": {
   "near": {"first": {"column": 0, "row": 1}, "last": {"column": 39, "row": 3}},
   "middle": {"first": {"column": 0, "row": 2}, "last": {"column": 39, "row": 4}},
   "far": {"first": {"column": 0, "row": 3}, "last": {"column": 39, "row": 5}}},
 "removes": {"near": 120, "middle": 120, "far": 120}, "minutes": 118.798, "removed_per_minute": 3.030,
 "percent_after": 37.604}
```

`start` and `end` are the vessel's own, in the order sailed. `covers_by_range` shows what each range
covers, even where nothing is lacking or added, and is null for one that covers nothing. `covers` is the
smallest rectangle around the three.

The best line may leave the grid's ends for later passes, since it earns less per minute while only
some of its ranges are over the grid. On an empty grid 50 km long, with a 6,000 m cable, it goes from
2 km to 51 km, and leaves 2 km of each range.

On 2,000 by 2,000 cells of 25 m, ten proposals with a 6,000 m cable took 2.4 s with no readings, and
3.4 s with one in every cell. A hundred took 26 s. With a cable and a swath of 100 km each, the largest
grids take up to 2.5 s a proposal, so ask for 40 at most there. After two minutes a request gets 504.

## What's proved, and what's only tested
The proofs cover every input on which the code returns an answer. They don't show that it never
panics, or how long it takes. `stet prove --list-claims` lists them.

The rules below are proved of the code that works each answer out. **What goes into that code and comes
out of it is only tested:** reading or refusing a request, handing on its values, fetching the survey
and its counts, saving, and putting the answer in the reply.

**Readings.** A point on the grid is given the one cell that holds it, and an offset its one range.
Each of an upload's readings is picked to be added once, unless it was found to be stored already.
Finding the stored ones is only tested, though the database also refuses a second copy. A repeat is
known by its time and channel, so nothing is proved of a pass that's sent again with those changed.

**Shot numbers.** An upload that mixes numbered and unnumbered shots is caught, with no false alarms.
No reading is added until all of the upload's numbers have passed the check for clashes. Shots with no
readings are ignored. It's only tested that the check finds each clash, and that a pass stays numbered
or unnumbered from one upload to the next. The database also refuses to store a second time for a
number, or a second number for a time.

**Held shots.** No pass is deleted until the step that holds its shots has run, in the same transaction.
No reading is added until it has passed the check against held shots. It's only tested that the step
holds the right shots, and that the check refuses just the right readings.

**Counts.** It's only tested that the stored counts are right, and a running server doesn't check them.
That includes leaving out rejected readings. What's proved is the order of the steps: each upload,
removal, rejection and withdrawal adjusts the counts once, for its own readings, after locking the
survey. It adds after readings are let in, and subtracts before they're taken out. The compiler lets
only src/coverage.stet write readings, rejections and counts.

**Shortfall.** A cell's shortfall is worked out for each range alone, and the cell lacks nothing just
when each range has enough. The rules below take each cell's shortfall as given.

**Patches.**
- Every deficient cell is in exactly one patch, with just the deficient cells that it's joined to by
  their edges. No other cell is in any.
- A patch's first cell, number of cells, bounds and shortfall are those of its cells.
- The list goes from the patch that lacks the most, and ties go by their first cells.
- An outline's runs have each of its patch's cells once, and no other. How they're cut up and
  ordered is only tested.

**Proposals with no cable.** These take the readings to fall under the vessel.
- Each is on the grid, in an allowed direction, covers as many rows or columns as the swath can, and
  removes something.
- On the gaps that the earlier ones leave, no rectangle of cells that fits under the swath in an
  allowed direction would remove more per minute. Ties go as NOTES.md says.

**Proposals with a cable.** These take the cable to be straight, with the drift that was given.
- Each is in an allowed direction and heading, runs down as many whole rows or columns as fit under
  the swath, and removes something.
- A range is credited only for the cells that it covers, and every channel of the range passes over
  the whole of each. The rectangle that's worked out for a range has just those cells.
- On the gaps that the earlier ones leave, no allowed line, on the grid or off it, would remove more
  per minute. Ties go as NOTES.md says.

**Both kinds of proposal.**
- Each is credited with just what it fills of the gaps that the earlier ones leave. In each range, the
  credits and the remaining shortfall add up to the shortfall at the start.
- The rate never rises down the list, which stops only at the limit, at the target, or when no pass
  would help.
- A line's ends are worked out in the order sailed, and are exact or half a millimetre aside.

Each pass is the best next one, but the list as a whole may not be the quickest way to a target.
The reply's `covers`, `minutes` and `removed_per_minute` are only tested, and so is `swath_too_narrow`.

**Progress and targets.**
- `percent_complete` is the share of the required readings that aren't lacking, rounded down. It's 100
  just when no cell lacks anything.
- Each `percent_after` is that share on the gaps left by its proposal and the earlier ones.
- No pass is proposed once the target is reached.
- The list with a target is the start of the list without one, or all of it.
- The check of a figure against a target is exact. That `target_reached` is that check, on the gaps
  that the whole list leaves, is only tested.

**Roles.** The check for a navigator passes every caller with that role, and no other. So does the
check for quality staff. The compiler lets passes and readings be written only after the first check,
and rejections only after the second. Finding a token's role is only tested, and so is keeping the
admin's routes to admins.

Also tested:
- The counts in the database, against a model, over random uploads, rejections and removals, and
  with races, crashes and lost replies.
- The counts again, recounted at every commit while generated requests try each route. That finds
  routes by itself, so it covers any that are added later.
- That a numbered pass counts once, when pieces on different clocks are sent at the same time.
- That no upload brings back a rejected reading of a numbered pass, over random clock corrections.
- The counts and the shot numbers when two copies of the server race, by test/two_copies.py.
- That a revocation gets 204 just when no token is left that signs in as that account.
- That the admin is still served while 20 calls to any one route wait for the readings.
- That no route saves anything for a token that was revoked or replaced while it waited.
- The patches and the proposals, against slow models.
- What the routes read and reply, including their pages, and that no reply has a token's hash.
- That each route takes its own query names, and refuses the others.
- The largest inputs, by test/largest.py, slow/full_grid.py and slow/long_cable.py.
- That other surveys' rejections don't slow a survey's calls. test/other_surveys.py counts the rows
  that they read, and slow/earlier_surveys.py times them. Both need psql.
