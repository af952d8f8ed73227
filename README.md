# Wall Reset Planner

This is an HTTP service that helps the staff of one climbing gym change what's on its wall. It stops two climbs of the same color from ending up side by side, and it stops the gym from running short of climbs at any level of difficulty.

## The words it uses

- A **setter** is someone who builds climbs. The **head setter** is the one in charge, who adds the other setters and lays out the wall.
- A **route** is one climb. It's made of holds of one color, and has a **grade**, which says how hard it is.
- A **line** is a place on the wall that has one route, or is bare. Two lines that are next to each other are **neighbors**, and their routes may never share a color, or climbers couldn't tell them apart.
- A **band** is a range of similar grades, such as those for beginners. The head setter chooses each band's **minimum**, which is the fewest routes that it should have.
- A **claim** reserves a line for one setter, who is then its **holder**.
- A **reset** is a setter's proposal for some lines that they hold. Its **plan** gives each of them a new route or leaves it bare, and either way the old route is stripped. A reset is **pending** until it's approved, rejected or withdrawn. When the head setter approves it, it goes up all at once, unless neighbors would share a color or a band would drop below its minimum.
- A **setting day**, or just a day, gathers resets that only work together, so that they're judged and approved as one. It's **open** until it's approved or cancelled.

## Running it

The examples run in order, in one shell, from the top of this project. They need `stet`, `curl`, `jq` and `openssl`.

### Start a server

    stet build
    export HEAD_TOKEN=$(openssl rand -hex 24)
    DATA=$(mktemp -d) tmp/main > server.log 2>&1 &
    curl -s --retry 10 --retry-connrefused -o /dev/null 127.0.0.1:8080/healthz

The last command waits until the server is listening. Its log is in server.log, and it has these settings:

- `HEAD_TOKEN` is the head setter's token, which must have at least 16 bytes. It can't have a line break, or a space at either end. The server would start with such a token, but the head setter couldn't sign in.
- `DATA` is the folder where it saves the gym, which is data/ unless you set it. The example uses a new temporary folder, so that it starts with an empty gym.
- `HOST` and `PORT` say where it listens, which is 127.0.0.1:8080 unless you set them.

This shell function makes a request from a token, a method, a path and perhaps a body. It prints the reply, or nothing if the request succeeded and has nothing to show.

    as() { curl -s -H "Authorization: Bearer $1" -X "$2" "127.0.0.1:8080$3" ${4:+--json} ${4:+"$4"} | jq -c .; }

### Set up the gym

The head setter adds two lines, makes them neighbors, asks for at least one beginner's route, and adds two setters. Each setter gets a token of their own.

    as $HEAD_TOKEN POST /lines '{"name": "cave-1"}'
    as $HEAD_TOKEN POST /lines '{"name": "cave-2"}'
    as $HEAD_TOKEN PUT /lines/cave-1/neighbors/cave-2
    as $HEAD_TOKEN PUT /bands/beginner '{"minimum": 1}'
    ANN=$(as $HEAD_TOKEN POST /setters '{"name": "ann"}' | jq -r .token)
    BO=$(as $HEAD_TOKEN POST /setters '{"name": "bo"}' | jq -r .token)

You should see the two bare lines, and then the beginner band with a `minimum` of 1 and no routes yet.

### Put up a reset

Ann claims both lines and proposes a route for each. (To leave a line bare, she would give `null` in place of its route.) The head setter approves her reset.

    as $ANN PUT /lines/cave-1/claim
    as $ANN PUT /lines/cave-2/claim
    FIRST=$(as $ANN POST /resets '{"lines": {"cave-1": {"color": "red", "grade": 2}, "cave-2": {"color": "blue", "grade": 4}}}' | jq -r .id)
    as $HEAD_TOKEN POST /resets/$FIRST/approve
    as $ANN GET /lines | jq -c '.lines[]'

You should see both routes on the wall. The approval has also released Ann's claims.

```text
{"name":"cave-1","neighbors":["cave-2"],"route":{"color":"red","grade":2},"claimed_by":null}
{"name":"cave-2","neighbors":["cave-1"],"route":{"color":"blue","grade":4},"claimed_by":null}
```

### Put up two resets as one day

Now Ann wants a blue route on cave-1, and Bo wants a red one on cave-2. The head setter tries to approve each reset alone.

    as $ANN PUT /lines/cave-1/claim
    ANNS=$(as $ANN POST /resets '{"lines": {"cave-1": {"color": "blue", "grade": 5}}}' | jq -r .id)
    as $BO PUT /lines/cave-2/claim
    BOS=$(as $BO POST /resets '{"lines": {"cave-2": {"color": "red", "grade": 1}}}' | jq -r .id)
    as $HEAD_TOKEN POST /resets/$ANNS/approve
    as $HEAD_TOKEN POST /resets/$BOS/approve

You should see both refused, since each new route would have the color of the old one beside it.

```text
{"error":"same_color","message":"cave-1 and cave-2 would be neighbors with the same color"}
{"error":"same_color","message":"cave-2 and cave-1 would be neighbors with the same color"}
```

Both resets are still pending. So the head setter makes a day, each setter puts their reset in it, and the head setter looks at its preview, which is the wall as the day would leave it.

    as $HEAD_TOKEN POST /days '{"name": "tue"}' | jq -r .status
    as $ANN PUT /days/tue/resets/$ANNS
    as $BO PUT /days/tue/resets/$BOS
    as $HEAD_TOKEN GET /days/tue | jq -c '.preview | .clashes, .bands[0]'

You should see that the day is open, that no colors clash, and that beginners would still have their one route.

```text
open
[]
{"name":"beginner","minimum":1,"routes":1,"after":1,"blocks":false}
```

The head setter approves the day. They name the resets that they looked over, so that no other can be slipped in.

    as $HEAD_TOKEN POST /days/tue/approve "{\"resets\": [\"$ANNS\", \"$BOS\"]}"
    as $ANN GET /lines | jq -c '.lines[]'

You should see that the colors have swapped.

```text
{"name":"cave-1","neighbors":["cave-2"],"route":{"color":"blue","grade":5},"claimed_by":null}
{"name":"cave-2","neighbors":["cave-1"],"route":{"color":"red","grade":1},"claimed_by":null}
```

When you've finished, stop the server.

    kill $!

## The API

A request carries its setter's token as `Authorization: Bearer TOKEN`. Bodies and replies are JSON.

| Request | Who | What it does |
|-|-|-|
| `GET /setters` | any setter | Lists the setters that the head setter has added |
| `POST /setters` `{name}` | head | Adds a setter, and shows their token once |
| `DELETE /setters/:name` | head | Revokes their token, withdraws their pending resets and releases their claims |
| `GET /lines`, `GET /lines/:name` | any setter | Shows `neighbors`, `route` and `claimed_by` |
| `POST /lines` `{name}` | head | Adds a bare line |
| `DELETE /lines/:name` | head | Removes a line that's bare and unclaimed |
| `PUT`, `DELETE /lines/:name/neighbors/:other` | head | Makes two lines neighbors of each other, unless their routes share a color, or parts them. Either succeeds if it's already so |
| `PUT /lines/:name/claim` | any setter | Claims a line. This succeeds if they already hold it |
| `DELETE /lines/:name/claim` | its holder, or head | Releases a line that isn't in a pending reset |
| `POST /lines/:name/handover` `{to}` | its holder | Makes the setter named `to` its holder, unless the line is in a pending reset. Handing it to yourself changes nothing |
| `GET /bands` | any setter | Shows each band's grades, `minimum` and count of `routes` |
| `PUT /bands/:band` `{minimum}` | head | Chooses a minimum, which starts at 0, and may be more than the wall has |
| `POST /resets` `{lines}` | any setter | Proposes a reset of lines that they've claimed, and that are in no other pending reset |
| `GET /resets?status=&limit=&from=` | any setter | Lists `pending` (the default), `approved`, `rejected` or `withdrawn` resets, oldest first. For more, pass `next` as `from` |
| `GET /resets/:id` | any setter | Shows a reset. Its `obstacle` is why it would be refused if it were approved now |
| `POST /resets/:id/approve` | head | Puts it up, and releases its lines, unless it's in an open day |
| `POST /resets/:id/reject` | head | Turns it down |
| `POST /resets/:id/withdraw` | its setter | Takes it back. To change a reset, or to hand over one of its lines, withdraw it first |
| `POST /days` `{name}` | head | Makes an empty open day, under a name that no day has had |
| `GET /days?status=&limit=&from=` | any setter | Lists `open` (the default), `approved` or `cancelled` days by name, paged like resets |
| `GET /days/:name` | any setter | Shows its `status`, its `resets`, oldest first, and its `preview` |
| `PUT`, `DELETE /days/:name/resets/:id` | the reset's setter, or head | Puts a pending reset in an open day, or takes it out |
| `POST /days/:name/approve` `{resets}` | head | Puts up all of the day's resets, and releases their lines. `resets` has to be exactly their ids, once each, in any order |
| `POST /days/:name/cancel` | head | Empties and cancels the day. Its resets stay pending |
| `GET /healthz` | anyone | Says that the server is up |

- **Names** have 1 to 64 of `a-z`, `0-9`, `-` and `_`. The head setter is a setter too, named `head`.
- **Grades** are 0 to 17, for V0 to V17. The bands are `beginner` (0-2), `intermediate` (3-5), `advanced` (6-8) and `expert` (9-17).
- **Colors** are red, orange, yellow, green, teal, blue, purple, pink, brown, black, gray and white.
- **Colors and minimums** are judged when a reset is approved, and not when it's proposed. If its approval is refused, it's still pending, and can be approved later. A band that's already under its minimum blocks only a reset or a day that leaves it with fewer routes than it had.
- **A page's `next`** still works after a restart, with another `limit`, and once the items around it have left the list. A missing or empty `from` gives the first page. One that this list, with this `status`, could never have given gets 400 `bad_request`, with `field` "from".
- **A handover** is refused with the first of these that applies: 400 for a missing or misspelled `to`, 404 for a line that's unknown or unclaimed, 403 `not_yours` for anyone but its holder, even the head setter, 404 for an unknown setter, and 409 `in_pending_reset`.
- **A reset's `day`** is its open day, or the day that it went up with, or else null.
- **A day's `preview`** is the wall as the day would leave it now, and is null unless the day is open. `clashes` has the first 200 pairs of neighbors that would share a color, as `{line, other, color}` in name order, and `clash_count` counts them all. `bands` has each band's `name` and `minimum`, its count of `routes` today and `after` the day, and whether it `blocks` the approval.
- **A day's approval** is refused with the first of these that applies: `not_open`, `day_changed`, `empty_day`, `same_color` and `below_minimum`.
- **A refusal** has a code and a message, as in `{"error": "same_color", "message": "cave-1 and cave-2 would be neighbors with the same color"}`. The codes for 409 are `same_color`, `below_minimum`, `already_claimed`, `not_claimed`, `in_pending_reset`, `not_pending`, `in_day`, `not_open`, `day_changed`, `empty_day`, `line_in_use`, `name_taken`, `too_many_lines` and `too_many_neighbors`.
- **To retry a write safely,** send an `Idempotency-Key` header. A different request under a used key gets 409 `key_reused`. A repeat gets the first reply, whatever its size and however full the server is, so a proposal's shows the `status` and `obstacle` that it had then. The exceptions are these:
  - A repeat of `POST /setters` gets 409 `already_done`, since a token is shown only once.
  - A write that was refused doesn't use up its key, so its repeat is tried afresh.
  - A setter who is removed and added again starts with no keys, so a write that they repeat from before is done afresh.
  - When memory is nearly full, a repeat whose body is over 64 KiB can get 503, unless it's a proposal. The approval of a day of 1,900 resets is that large. The key is kept, so send it again.
  - An overloaded server can drop any request, or refuse it with 500, 503 or 507, as when dozens of large proposals arrive at once and memory is full. The key is kept then too.
  - If you upgrade from a build that's older than commit 7273a01, the keys that it saved last out their 24 hours, with two gaps. A large proposal can get the 503 above. And a proposal gets 409 `already_done` if its reply was over 2,000 bytes and it was made while memory was half full.

## Limits

- A gym has at most 2,000 lines. One more gets 409 `too_many_lines`.
- A line has at most 32 neighbors. One more gets 409 `too_many_neighbors`.
- A request's body has at most 1 MiB. A larger one gets 413.
- A page of resets or days has 50 unless `limit` asks for another number, and 200 at most.
- An idempotency key lasts 24 hours, and a setter may use 100,000 in that time.
- History is limited only by the server's memory, since days and decided resets are kept there for good. About 700 resets of 1,900 lines fill 256 MB, and writes then get 507. Setters are trusted staff, and have no quota on claims or resets.

## What's proved

In short, a computer has checked these things for every request that a setter could make, and not just for some examples:

- Neighbors never end up with the same color.
- No reset or day takes a band below its minimum, or takes it lower if it's already short.
- Routes change only when the head setter approves, and then the whole reset or day goes up.
- A line has one holder at most, and a setter's reset changes only lines that they hold.
- The rules don't get in the way: when the head setter approves a pending reset that breaks none of them and is in no day, it isn't turned down.

The proofs cover what the server decides once it knows who is asking and for what. Signing in, reading a request, wording a reply, paging, retries and surviving a crash are only tested. The rest of this page gives the exact terms, and `stet prove` checks the proofs again.

### What always holds

No request can break these rules. They're also checked before each change is saved (src/rules.stet and src/valid.stet).

- Neighboring routes never share a color, whether a reset or a day goes up or two lines become neighbors.
- No change leaves a band with fewer routes than it had and also fewer than its minimum.
- A route goes up or comes down only when a reset of its line is approved. Each line of that reset then has what was proposed for it.
- A reset changes only lines that its setter holds. It's approved, rejected or withdrawn at most once, and its plan can't be edited.
- A line has at most one holder. Setters claim only for themselves, only the holder can hand a line over, and only the holder or the head setter can release it.
- Every claim and every pending reset belongs to a setter who still exists, and no other setter has the head setter's name.
- A reset is in at most one day, and only its setter or the head setter moves it. An open day holds only pending resets, and a cancelled one none.
- A day is approved or cancelled at most once, and is never removed. When it's approved, so are all of its resets. A reset can't be approved alone while it's in a day.
- Only a caller who is signed in as the head setter approves or rejects a reset, makes, cancels or approves a day, chooses a minimum, changes the layout, or adds or removes a setter.

### When a request goes through, and what it does

A server that refused everything would keep those rules, so the ones below are proved too. A plan is *sound* if, with all of it up, no neighbors would share a color, and no band would both have fewer routes than before and be under its minimum (src/soundness.stet). A dagger (†) marks what's proved of the function that does the work, where it's only tested that the request uses that function rightly.

**Claims**

- A setter can claim a line exactly when it exists and nobody else holds it. Its holder or the head setter can release it exactly when it's in no pending reset.
- Its holder can hand a line to another setter exactly when that setter exists and the line is in no pending reset. That setter holds it at once, and no route, reset or other line's holder changes. Handing your line to yourself always succeeds, and leaves its claim as it was.

**Resets**

- A proposal is accepted exactly when its setter holds every line of the plan and none of them is in a pending reset. It's saved as a new pending reset, with that plan.
- The head setter can approve a reset alone exactly when it's pending, in no day, and sound. That releases its lines, and no others.†
- A pending reset shows an `obstacle` exactly when it's in a day or isn't sound.†
- A pending reset can always be withdrawn by its setter, or rejected by the head setter. Every line keeps its holder.†

**Days**

- The head setter can make a day under any name that no day has had, and cancel any open day, which leaves its resets pending.
- A reset's setter or the head setter can put it in an open day exactly when it's pending and in no other. While the day is open, they can take it out again, still pending. Neither touches another reset.
- The head setter can approve a day exactly when it's open and not empty, they've named just its resets, and those are sound as one plan. Those resets are then approved, and no other reset changes. Their lines are released, and no others.†
- When a day is shown, it lists just its resets, and has a preview exactly when it's open. The preview has no clash and no blocking band exactly when those resets are sound as one plan.†

**Setters, minimums and the layout**

- A setter is added only under a name that's free. The head setter can remove any other setter, whose token is then no longer stored. Neither touches anyone else's token.
- Removing a setter ends their claims and pending resets. It ends nobody else's.†
- A setter's write is let through only if their token is still the one stored for their name.†
- The head setter can choose any minimum. It's then the one in force, and the other bands keep theirs.
- Making two lines neighbors, or parting them, does so for just that pair. Removing a line parts it from its neighbors, and affects no other pair. That these requests are accepted is only tested.
- Of the requests that only the head setter may make, no other changes a minimum or which lines are neighbors.

### Where the proofs stop

- Unless a rule above says so, it isn't proved that a request does nothing else that its caller may do. For example, it's only tested that a handover by the head setter leaves the minimums alone.
- Adding a setter first clears that name's old idempotency keys. That this step leaves tokens, minimums and neighbors alone is only tested.
- A proof begins once the caller is signed in and the request is read, and ends before the change is saved and the reply is sent. So a change that's proved to go through can still fail on a full disk, full memory, a time limit or a panic. That a read succeeds is only tested.
- A request under an idempotency key that's been used is answered without being done again. So a repeated handover can get 204 though the line has since changed hands.
- The proofs start from a new gym. If the server is started on data that a different build of it saved, nothing checks that this data keeps the rules.
- They take the store library's word for how data is kept and counted.

## What's only tested

`stet test --scripts` tries these on examples, many of them generated. They aren't proved.

- Each token signs in its own setter. It stops working when they're removed, even in a write that has begun, and the head setter's stops when the server restarts with a new `HEAD_TOKEN`. The server doesn't start with a missing or short one.
- Tokens are never saved or logged, and no reply to anyone else depends on a setter's token.
- A request is read and answered correctly, including each refusal's code and which obstacle is named. Valid requests to add or remove a setter, or to change the layout, are accepted. Generated runs make every kind of change on both the server and a plain model of a four-line gym, and compare what they show after each.
- A preview names the right clashes and bands, with the right counts. Its clashes and a day's resets are in the right order. The generated runs compare those too.
- A page carries on from its `next`, and a bad `from` is refused. Generated runs page through every list while it changes, and try each `next` damaged, and on the other lists.
- A repeated write gets its first reply and isn't done twice, until its key expires. Each setter has their own keys, and a new setter inherits none from a removed one with their name. Generated runs repeat every kind of write at many sizes, and test/full_memory.stet repeats proposals of up to 1 MiB on the built server, all the way until its memory is full.
- Requests that are made at the same time take effect one after another. A crash or a disk fault leaves a reset or a day all up or all down, and a handed line with its old holder or its new.
- The limits on size hold, and the server works at them. test/largest.stet resets a wall of 2,000 lines on the built server, puts up days of 2,000 resets, pages through them, hands every line over, and sends it bodies of 1 MiB and of one byte more.
