import server/scenarios { kill, start }
import ./gym { cancel_day, head, hire, make_day, named, refusal, with_server }

fn names_in(page: scenarios.Reply) -> List<Text> {
  List.filled_by(page.int_at("days.size"), at => page.text_at("days.{at}.name"))
}

test "days are listed by status, a page at a time, and a name is never reused" with scenarios {
  with_server(() => {
    ann = hire("ann")
    for name in ["tue", "wed", "mon"] { expect make_day(name).status() == 201 }
    expect cancel_day("wed").status() == 204
    expect names_in(ann.get("/days")) == ["mon", "tue"]

    first = ann.get("/days?limit=1")
    expect first.json_at("days") == `[{"name":"mon","status":"open"}]`
    second = ann.get("/days?limit=1&from={first.text_at("next")}")
    expect names_in(second) == ["tue"] and second.json_at("next") == "null"
    expect ann.get("/days?status=cancelled").json_at("days")
      == `[{"name":"wed","status":"cancelled"}]`

    for name in ["wed", "tue"] { expect refusal(make_day(name)) == "409 name_taken" }
    expect make_day("Wed").status() == 400
    expect ann.post("/days", named("thu")).status() == 403
    expect ann.get("/days/thu").status() == 404
    for query in ["status=pending", "limit=0", "limit=201"] {
      expect ann.get("/days?{query}").status() == 400
    }
  })
}

test "only the head setter cancels a day, once and for good" with scenarios {
  with_server(() => {
    ann = hire("ann")
    expect make_day("tue").text_at("status") == "open"
    expect ann.post("/days/tue/cancel", "").status() == 403
    expect cancel_day("wed").status() == 404
    expect cancel_day("tue").status() == 204

    kill()
    start([])
    expect ann.get("/days/tue").text_at("status") == "cancelled"
    expect refusal(cancel_day("tue")) == "409 not_open"
  })
}
