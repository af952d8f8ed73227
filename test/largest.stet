// Runs the built server on the largest gym that it allows: 2,000 lines with the longest names, 32
// neighbors each, resets of the whole wall, and days with a reset for every line. It also sends the
// largest bodies, hands every line over, and reuses the name of a setter who had the most
// idempotency keys.
import error
import exec
import json { Json }
import settings
import tasks
import web
import ./driver { as_head, hire, Named, NewReset, post, Proposed, ResetPage, Route, send, start }

const line_count = 2_000
const neighbors_each_side = 16
const max_body = 1_048_576
const max_path = 4_096
const max_idempotency_keys = 100_000

data Handover is Json { to: Text }
data Line is Json { name: Text, neighbors: List<Text>, route: Route?, claimed_by: Text? }
data Wall is Json { lines: List<Line> }
data Approval is Json { resets: List<Text> }
data Clash is Json { line: Text, other: Text }
data Preview is Json { clashes: List<Clash>, clash_count: Int }
data Day is Json { status: Text, resets: List<Text>, preview: Preview? }

fn name_of(line: Int) -> Text { (line % line_count).zero_pad(64) }

// Every neighbor is an odd number of lines away, so two colors are enough.
fn route_on(line: Int, colors: [Str]) -> Route {
  Route { color: colors[line % 2], grade: line % 18 }
}

fn in_parallel(count: Int, act: fn(Int) fails error.Error) {
  _ = tasks.map_index(50, first => for number in first..count by 50 { act(number) })
}

fn for_each_line(act: fn(Int) fails error.Error) { in_parallel(line_count, act) }

fn add_line(head: web.Client, name: Str) -> Int {
  post(head, "/lines", json.encode(Named { name })).status
}

// A plan with as many lines as fit in a body is read in time, and refused for what it says.
fn send_largest_body(setter: web.Client) {
  entries = List.filled_by(91_000, line => "\"{line.to_radix(36)}\":null")
  plan = "\{\"lines\":\{{entries.join(",")}}}"
  body = plan + " ".repeat(max_body - plan.size)
  if post(setter, "/resets", body).status != 409 { panic("the largest body wasn't read") }
  if post(setter, "/resets", body + " ").status != 413 { panic("too large a body was read") }
}

fn add_lines(head: web.Client) {
  for_each_line(line => if add_line(head, name_of(line)) != 201 { panic("a line was refused") })
  if add_line(head, "extra") != 409 { panic("the gym took too many lines") }
}

fn link_in_a_row(head: web.Client) {
  in_parallel(line_count - 1, line => {
    send(head, "PUT", "/lines/{name_of(line)}/neighbors/{name_of(line + 1)}")
  })
}

fn link_fully(head: web.Client) {
  for_each_line(line => {
    for step in 0..neighbors_each_side {
      send(head, "PUT", "/lines/{name_of(line)}/neighbors/{name_of(line + 2 * step + 1)}")
    }
  })
}

// Claims every line, and returns the id of a reset of them all.
fn propose_all(setter: web.Client, colors: [Str]) -> Text {
  for_each_line(line => send(setter, "PUT", "/lines/{name_of(line)}/claim"))
  lines = Map.of(
    List.filled_by(line_count, line => line),
    line => (name_of(line), some(route_on(line, colors))),
  )
  setter.post_json<Proposed>("/resets", json.encode(NewReset { lines })).id
}

// Makes a day in which each line has its own reset.
fn fill_day(head: web.Client, setter: web.Client, day: Str, colors: [Str]) -> Day {
  _ = head.post_json<Day>("/days", json.encode(Named { name: day }))
  for_each_line(line => {
    send(setter, "PUT", "/lines/{name_of(line)}/claim")
    lines = Map.of_pairs([(name_of(line), some(route_on(line, colors)))])
    id = setter.post_json<Proposed>("/resets", json.encode(NewReset { lines })).id
    send(setter, "PUT", "/days/{day}/resets/{id}")
  })

  shown = head.get_json<Day>("/days/{day}")
  if shown.resets.size != line_count { panic("a day lost resets") }
  shown
}

fn approve_day(head: web.Client, day: Str, resets: List<Text>) -> Int {
  post(head, "/days/{day}/approve", json.encode(Approval { resets })).status
}

// Every pair of neighbors clashes. The day is left open.
fn try_red_day(head: web.Client, setter: web.Client, day: Str, pair_count: Int) {
  shown = fill_day(head, setter, day, ["red", "red"])
  preview = shown.preview else panic("an open day has no preview")
  if preview.clash_count != pair_count or preview.clashes.size != 200 { panic("wrong clashes") }
  if preview.clashes[0] != (Clash { line: name_of(0), other: name_of(1) }) { panic("wrong order") }
  if approve_day(head, day, shown.resets) != 409 { panic("a day of clashes wasn't refused") }
}

fn put_up_day(head: web.Client, setter: web.Client, day: Str, colors: [Str]) {
  shown = fill_day(head, setter, day, colors)
  if shown.preview?.clash_count != 0 { panic("a sound day shows a clash") }
  if approve_day(head, day, shown.resets.reversed()) != 204 { panic("a sound day was refused") }
  for at, line in head.get_json<Wall>("/lines").lines {
    if line.route != route_on(at, colors) { panic("a day's route isn't up") }
    if line.claimed_by is not none { panic("a day's line is still claimed") }
  }
}

// The lines are bare, and stand in a row.
fn run_first_days(head: web.Client, url: Url) {
  try_red_day(head, hire(head, url, "cy"), "mon", line_count - 1)
  send(head, "DELETE", "/setters/cy")
  if not head.get_json<Day>("/days/mon").resets.is_empty() { panic("withdrawn resets stayed in") }
  put_up_day(head, head, "tue", ["red", "blue"])
}

// The lines have routes, and all the neighbors that they may.
fn run_largest_days(head: web.Client, url: Url) {
  try_red_day(head, hire(head, url, "cy"), "wed", line_count * neighbors_each_side)
  most_ids = List.filled_by(154_000, id => id.to_radix(36))
  if approve_day(head, "wed", most_ids) != 409 { panic("the longest list of ids wasn't read") }
  send(head, "POST", "/days/wed/cancel")
  send(head, "DELETE", "/setters/cy")
  put_up_day(head, head, "thu", ["blue", "red"])
}

// The second Bo's requests differ from the first's, so a key that was left would refuse one.
fn reuse_busiest_name(head: web.Client, url: Url) {
  old_bo = hire(head, url, "bo")
  in_parallel(max_idempotency_keys, key => {
    send(old_bo, "PUT", "/lines/{name_of(0)}/claim", "{key}")
  })

  send(head, "DELETE", "/setters/bo")
  new_bo = hire(head, url, "bo")
  for key in 0..max_idempotency_keys by 999 {
    send(new_bo, "PUT", "/lines/{name_of(1)}/claim", "{key}")
  }

  send(head, "DELETE", "/setters/bo")
}

// Every line goes to a setter with the longest name, and the first request has the largest body.
fn hand_over_all(head: web.Client, url: Url) {
  to = name_of(0)
  _ = hire(head, url, to)
  body = json.encode(Handover { to })
  for_each_line(line => {
    send(head, "PUT", "/lines/{name_of(line)}/claim")
    padding = " ".repeat(if line == 0 { max_body - body.size } else { 0 })
    status = post(head, "/lines/{name_of(line)}/handover", body + padding).status
    if status != 204 { panic("a handover was refused") }
  })

  if head.get_json<Wall>("/lines").lines.any(line => line.claimed_by != to) {
    panic("a line wasn't handed over")
  }

  longest_name = "a".repeat(max_path - "/lines//handover".size)
  if post(head, "/lines/{longest_name}/handover", body).status != 404 {
    panic("too long a line's name wasn't refused")
  }

  send(head, "DELETE", "/setters/{to}")
}

// Reads the approved resets in the largest pages.
fn page_through(head: web.Client, count: Int) {
  var ids = List<Text>(), from = ""
  while ids.size <= count {
    page = head.get_json<ResetPage>("/resets?status=approved&limit=200&from={from}")
    ids.append(page.resets.map(reset => copy reset.id))
    from = page.next else break
  }

  if ids.size != count or Set.of(ids).size != count { panic("paging didn't show each reset once") }
}

fn main() {
  url = settings.url("URL") else panic("URL isn't set")
  var server = start()
  head = as_head(url)
  ann = hire(head, url, "ann")

  add_lines(head)
  link_in_a_row(head)
  run_first_days(head, url)
  link_fully(head)
  run_largest_days(head, url)
  page_through(head, 2 * line_count)
  send_largest_body(ann)
  reuse_busiest_name(head, url)
  hand_over_all(head, url)

  // The second reset swaps every color, which only works all at once.
  for colors in [["purple", "yellow"], ["yellow", "purple"]] {
    id = propose_all(ann, colors)
    send(head, "GET", "/resets/{id}")
    send(head, "POST", "/resets/{id}/approve")
  }

  send(head, "POST", "/resets/{propose_all(ann, ["red", "blue"])}/reject")
  _ = propose_all(ann, ["red", "blue"])
  send(head, "DELETE", "/setters/ann")
  send(head, "GET", "/lines")

  // All of that is really on the disk.
  _ = exec.stop(server, :kill, 0s)
  server = start()
  wall = head.get_json<Wall>("/lines")
  if wall.lines.size != line_count { panic("lines are lost") }
  for at, line in wall.lines {
    if line.neighbors.size != 2 * neighbors_each_side { panic("neighbors are lost") }
    if line.route != route_on(at, ["yellow", "purple"]) { panic("a route is wrong") }
    if line.claimed_by is not none { panic("a removed setter still has a claim") }
  }

  day = head.get_json<Day>("/days/thu")
  if day.status != "approved" or day.resets.size != line_count { panic("a day is lost") }

  if exec.stop(server, :term, 10s) is not :exited(0) { panic("the server didn't stop cleanly") }
}
