// Reading the lists of days and resets a page at a time.
import server/scenarios { kill, Reply, start }
import ./gym {
  add_row, ask_approval, cancel_day, head, hire, keys_in, make_day, naming, next_in, propose_as,
  put_in_as, refusal, reject_as, with_server,
}

test "days are listed by status, in the order of their names, a page at a time" with scenarios {
  with_server(() => {
    ann = hire("ann")
    for name in ["tue", "wed", "mon"] { expect make_day(name).status() == 201 }
    expect cancel_day("wed").status() == 204
    expect keys_in(ann.get("/days"), "days") == ["mon", "tue"]

    first = ann.get("/days?limit=1")
    expect first.json_at("days") == `[{"name":"mon","status":"open"}]`
    second = ann.get("/days?limit=1&from={first.text_at("next")}")
    expect keys_in(second, "days") == ["tue"] and next_in(second) is none
    expect ann.get("/days?status=cancelled").json_at("days")
      == `[{"name":"wed","status":"cancelled"}]`

    for query in ["status=pending", "limit=0", "limit=201"] {
      expect ann.get("/days?{query}").status() == 400
    }
  })
}

test "resets are listed by status, oldest first, a page at a time" with scenarios {
  with_server(() => {
    ann = hire("ann")
    add_row(["a", "b", "c", "d"])
    ids = ["d", "a", "c", "b"].map(line => propose_as(ann, [(line, "")]))
    _ = ask_approval(ids[1])

    first = ann.get("/resets?limit=2")
    expect first.text_at("resets.0.id") == ids[0] and first.text_at("resets.1.id") == ids[2]
    second = ann.get("/resets?limit=2&from={first.text_at("next")}")
    expect second.text_at("resets.0.id") == ids[3] and next_in(second) is none

    approved = ann.get("/resets?status=approved")
    expect approved.int_at("resets.size") == 1 and approved.text_at("resets.0.id") == ids[1]
    expect ann.get("/resets?status=lost").status() == 400
  })
}

fn expect_bad_from(reply: Reply) {
  expect reply.status() == 400
  expect refusal(reply) == "400 bad_request" and reply.text_at("field") == "from"
}

const four_days: List<Text> = ["mon", "thu", "tue", "wed"]

// Makes four open days and four pending resets, and returns the resets' ids.
fn set_up_lists() -> List<Text> {
  for name in four_days { expect make_day(name).status() == 201 }
  ann = hire("ann")
  add_row(["a", "b", "c", "d"])
  ["a", "b", "c", "d"].map(line => propose_as(ann, [(line, "")]))
}

fn next_after_two(list: Str) -> Text { head().get("/{list}?limit=2").text_at("next") }

test "a page's next gives the rest, and an empty from the first page" with scenarios {
  with_server(() => {
    ids = set_up_lists()
    for (list, keys) in [("days", four_days), ("resets", ids)] {
      for query in ["limit=2", "limit=2&from="] {
        expect keys_in(head().get("/{list}?{query}"), list) == keys[..2]
      }

      rest = head().get("/{list}?limit=2&from={next_after_two(list)}")
      expect keys_in(rest, list) == keys[2..] and next_in(rest) is none
    }
  })
}

test "a page is refused if its from isn't a next" with scenarios {
  with_server(() => {
    ids = set_up_lists()
    for list in ["days", "resets"] {
      next = next_after_two(list)
      for from in ["tue", ids[2][..], "nonsense", next[..next.size - 1]] {
        expect_bad_from(head().get("/{list}?limit=2&from={from}"))
      }
    }
  })
}

test "a page is refused if its from is another list's next" with scenarios {
  with_server(() => {
    _ = set_up_lists()
    (of_days, of_resets) = (next_after_two("days"), next_after_two("resets"))
    expect_bad_from(head().get("/resets?from={of_days}"))
    expect_bad_from(head().get("/days?status=cancelled&from={of_days}"))
    expect_bad_from(head().get("/days?from={of_resets}"))
    expect_bad_from(head().get("/resets?status=approved&from={of_resets}"))
  })
}

test "a page's next outlasts a restart, and the items around it" with scenarios {
  with_server(() => {
    ids = set_up_lists()
    (of_days, of_resets) = (next_after_two("days"), next_after_two("resets"))
    for name in ["mon", "thu"] { expect cancel_day(name).status() == 204 }
    for id in ids[..2] { expect reject_as(head(), id).status() == 204 }

    kill()
    start([])
    expect keys_in(head().get("/days?limit=1&from={of_days}"), "days") == ["tue"]
    expect keys_in(head().get("/resets?limit=1&from={of_resets}"), "resets") == [ids[2]]

    for name in ["tue", "wed"] { expect cancel_day(name).status() == 204 }
    emptied = head().get("/days?limit=1&from={of_days}")
    expect emptied.status() == 200 and emptied.body == `{"days":[],"next":null}`
  })
}

test "a page has 50 items unless it's asked, and another setter may use its next" with scenarios {
  with_server(() => {
    ann = hire("ann")
    names = List.filled_by(51, day => "d{day.zero_pad(2)}")
    for name in names { expect make_day(name).status() == 201 }
    first = head().get("/days")
    expect keys_in(first, "days") == names[..50]

    rest = ann.get("/days?from={first.text_at("next")}")
    expect keys_in(rest, "days") == ["d50"] and next_in(rest) is none
  })
}

// A `next` doesn't expire, so callers may still hold this one.
test "a next keeps its spelling" with scenarios {
  with_server(() => {
    for name in four_days { expect make_day(name).status() == 201 }
    expect keys_in(head().get("/days?from=open-days.thu.21f27d82"), "days") == ["tue", "wed"]
    expect next_after_two("days") == "open-days.thu.21f27d82"
  })
}

// Another gym's server could give these.
test "a page is refused if its from marks an item that was never in the list" with scenarios {
  with_server(() => {
    ids = set_up_lists()
    expect marker("open-days", "thu") == next_after_two("days")
    expect marker("pending-resets", ids[1]) == next_after_two("resets")
    expect cancel_day("mon").status() == 204
    expect reject_as(head(), ids[0]).status() == 204
    for (list, status, key) in [
      ("days", "open", "sat"),
      ("days", "approved", "mon"),
      ("days", "cancelled", "thu"),
      ("resets", "pending", "0123456789abcdef0123456789abcdef"),
      ("resets", "withdrawn", ids[0][..]),
      ("resets", "rejected", ids[1][..]),
    ] {
      expect_bad_from(head().get("/{list}?status={status}&from={marker("{status}-{list}", key)}"))
    }
  })
}

// ## Generated runs

table Listing      | list: Str | status: Str | verb: Str {
  open_days        | "days"    | "open"      | ""
  approved_days    | "days"    | "approved"  | "approve"
  cancelled_days   | "days"    | "cancelled" | "cancel"
  pending_resets   | "resets"  | "pending"   | ""
  approved_resets  | "resets"  | "approved"  | "approve"
  rejected_resets  | "resets"  | "rejected"  | "reject"
  withdrawn_resets | "resets"  | "withdrawn" | "withdraw"
}

fn Listing.get(self, from: Str, limit: Int = 50) -> Reply {
  head().get("/{@list}?status={@status}&limit={limit}&from={from.percent_encode()}")
}

type Pick = Int where 0 <= it < 100
type Limit = Int where 1 <= it <= 3
type Damage = cut_end(Pick) | cut_start(Pick) | change(Pick, Char) | add(Text) | replace(Text)

fn Damage.applied_to(self, next: Str) -> Text {
  match self {
    :cut_end(at) => next[..at % next.size]
    :cut_start(at) => next[at % next.size..]
    :change(at, to) => "{next[..at % next.size]}{to}{next[at % next.size + 1..]}"
    :add(more) => next + more
    :replace(other) => other
  }
}

// An item joins the list that `add` names, and an undecided one moves to the one that `move` names.
type Step = add(Listing, Pick) | move(Listing, Pick) | turn_page(Listing, Limit, Damage)

// Where the reader of a list has got to.
type Place { next: Text, last_seen: Text }

// `items` has each day and reset, and the list that it's in.
type Run { items: Map<Text, Listing> = Map(), places: Map<Listing, Place> = Map() }

fn Run.keys_of(self, listing: Listing) -> List<Text> {
  @items.keys().filter(key => @items[key] == listing).sorted()
}

fn Run.add_reset(edit self) -> Text {
  line = "line-{@items.size}"
  add_row([line])
  id = propose_as(head(), [(line, "")])
  @items[id] = :pending_resets
  id
}

// Many of the names begin with others, so a name that's cut short is often another day's.
fn Run.add_day(edit self, pick: Pick) -> Text {
  var name = pick.to_radix(4)
  while @items.has(name) { name += "-" }
  expect make_day(name).status() == 201
  @items[name] = :open_days
  name
}

fn Run.move(edit self, key: Str, to: Listing) {
  if to.verb == "" { return }
  var body = ""
  if to == :approved_days {
    id = @add_reset()
    expect put_in_as(head(), key, id).status() == 204
    @items[id] = :approved_resets
    body = naming([id])
  }

  expect head().post("/{to.list}/{key}/{to.verb}", body).status() == 204
  @items[key] = to
}

fn Run.turn_page(edit self, listing: Listing, limit: Limit, damage: Damage) {
  place = @places.swap_remove(listing) else Place { next: "", last_seen: "" }
  unseen = @keys_of(listing).filter(key => key > place.last_seen)
  page = listing.get(place.next, limit)
  expect keys_in(page, listing.list) == unseen.first_items(limit)
  expect (next_in(page) is none) == (unseen.size <= limit)

  next = next_in(page) else return
  @places[listing] = Place { next, last_seen: unseen[limit - 1] }
  damaged = damage.applied_to(next)
  if damaged != "" and damaged != next { expect_bad_from(listing.get(damaged)) }
  for other in Listing.all {
    if other != listing { expect_bad_from(other.get(next)) }
  }
}

fn Run.take_step(edit self, step: Step) {
  match step {
    :add(listing, pick) => {
      key = if listing.list == "days" { @add_day(pick) } else { @add_reset() }
      @move(key, listing)
    }
    :move(listing, pick) => {
      undecided = @keys_of(if listing.list == "days" { :open_days } else { :pending_resets })
      if not undecided.is_empty() { @move(undecided[pick % undecided.size], listing) }
    }
    :turn_page(listing, limit, damage) => @turn_page(listing, limit, damage)
  }
}

test "a page carries on from its next as the lists change, and any other from is refused" (
  steps: [Step; 50],
) with scenarios {
  set_time_limit(5m)
  with_server(() => {
    var run = Run {}
    for listing in Listing.all {
      for at in 0..4 { run.take_step(:add(listing, 7 * at + Int(listing))) }
    }

    for step in steps { run.take_step(step) }
  })
}
