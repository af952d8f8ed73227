// Reading the lists of days and resets a page at a time.
import server/scenarios { kill, Reply, start }
import ./gym { add_row, cancel_day, head, hire, make_day, propose_as, refusal, with_server }

// The names of a page's days, or the ids of its resets.
fn keys_in(page: Reply, list: Str) -> List<Text> {
  field = if list == "days" { "name" } else { "id" }
  List.filled_by(page.int_at("{list}.size"), at => page.text_at("{list}.{at}.{field}"))
}

fn next_in(page: Reply) -> Text? {
  if page.json_at("next") == "null" { none } else { page.text_at("next") }
}

fn expect_bad_from(reply: Reply) {
  expect reply.status() == 400
  expect refusal(reply) == "400 bad_request" and reply.text_at("field") == "from"
}

const four_days: List<Text> = ["mon", "thu", "tue", "wed"]

// Makes four open days and four pending resets, and returns the resets' ids.
fn set_up_lists() -> List<Text> {
  for name in four_days { expect make_day(name).status() == 201 }
  ann = hire("ann")
  add_row(["a", "b", "c", "d"])
  ["a", "b", "c", "d"].map(line => propose_as(ann, [(line, "")]))
}

fn next_after_two(list: Str) -> Text { head().get("/{list}?limit=2").text_at("next") }

test "a page's next gives the rest, and an empty from the first page" with scenarios {
  with_server(() => {
    ids = set_up_lists()
    for (list, keys) in [("days", four_days), ("resets", ids)] {
      for query in ["limit=2", "limit=2&from="] {
        expect keys_in(head().get("/{list}?{query}"), list) == keys[..2]
      }

      rest = head().get("/{list}?limit=2&from={next_after_two(list)}")
      expect keys_in(rest, list) == keys[2..] and next_in(rest) is none
    }
  })
}

test "a page is refused if its from isn't a next" with scenarios {
  with_server(() => {
    ids = set_up_lists()
    for list in ["days", "resets"] {
      next = next_after_two(list)
      for from in ["tue", ids[2][..], "nonsense", next[..next.size - 1]] {
        expect_bad_from(head().get("/{list}?limit=2&from={from}"))
      }
    }
  })
}

test "a page is refused if its from is another list's next" with scenarios {
  with_server(() => {
    _ = set_up_lists()
    (of_days, of_resets) = (next_after_two("days"), next_after_two("resets"))
    expect_bad_from(head().get("/resets?from={of_days}"))
    expect_bad_from(head().get("/days?status=cancelled&from={of_days}"))
    expect_bad_from(head().get("/days?from={of_resets}"))
    expect_bad_from(head().get("/resets?status=approved&from={of_resets}"))
  })
}

test "a page's next outlasts a restart, and the items around it" with scenarios {
  with_server(() => {
    ids = set_up_lists()
    (of_days, of_resets) = (next_after_two("days"), next_after_two("resets"))
    for name in ["mon", "thu"] { expect cancel_day(name).status() == 204 }
    for id in ids[..2] {
      expect head().post("/resets/{id}/reject", "").status() == 204
    }

    kill()
    start([])
    expect keys_in(head().get("/days?limit=1&from={of_days}"), "days") == ["tue"]
    expect keys_in(head().get("/resets?limit=1&from={of_resets}"), "resets") == [ids[2]]

    for name in ["tue", "wed"] { expect cancel_day(name).status() == 204 }
    emptied = head().get("/days?limit=1&from={of_days}")
    expect emptied.status() == 200 and emptied.body == `{"days":[],"next":null}`
  })
}
