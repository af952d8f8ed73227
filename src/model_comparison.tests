// Generated runs of the whole server, which is compared with the plain model in model.tests after
// every step.
import json { Json }
import server/scenarios { anonymous, as_user, kill, Reply, start, TestClient }
import ./gym {
  answer_in, approve_day, ask_approval, cancel_day, claim_as, hand_over_as, head, join, make_day,
  named, next_in, plan_of, put_in_as, put_minimum, reject_as, release_as, take_out_as, with_server,
  withdraw_as,
}
import ./model { Changes, Climb, count_in, is_clash, Level, Model, Obstacle, Spot, Who }

type Few = Int where 0 <= it <= 3

// A `Few` that picks a reset or a day counts back from the latest.
type Step =
  | add_setter(Who)
  | remove_setter(Who, is_added_again: Bool)
  | add_line(Spot)
  | remove_line(Spot)
  | link(Spot, Spot)
  | unlink(Spot, Spot)
  | set_minimum(Level, Few)
  | claim_spot(Who, Spot)
  | release(Who, Spot)
  | hand_over(Who?, Spot, to: Who)
  | propose(Who, Spot, Climb?, Spot, Climb?)
  | approve(Few)
  | reject(Few)
  | withdraw(Who, Few)
  | add_day(is_new: Bool)
  | put_in(Who, day: Few, reset: Few)
  | take_out(Who, day: Few, reset: Few)
  | gather
  | cancel_day(Few)
  | approve_day(Few, misnamed: Few?)
  | crash

// A start costs more than a step, and a short run seldom gets as far as a refused approval.
type Steps = [Step; 280]

// The model, and what the test needs to make the same calls on the server. A setter who is removed
// goes on calling with their old token.
type Twin {
  model: Model = Model {},
  clients: List<TestClient> = [anonymous(), anonymous(), head()],
  ids: List<Text> = [],
}

fn expect_answer(reply: Reply, expected: Str) { expect answer_in(reply) == expected }

fn Twin.take_step(edit self, step: Step) {
  match step {
    :add_setter(who) => {
      reply = head().post("/setters", named(who.name))
      expect_answer(reply, @model.add_setter(who))
      if reply.status() == 201 { @clients[Int(who)] = as_user(who.name).with_login(reply) }
    }
    :remove_setter(who, is_added_again) => {
      expect_answer(head().delete("/setters/{who}"), @model.remove_setter(who))
      if is_added_again { @take_step(:add_setter(who)) }
    }
    :add_line(spot) => expect_answer(head().post("/lines", named(spot.name)), @model.add_line(spot))
    :remove_line(spot) => expect_answer(head().delete("/lines/{spot}"), @model.remove_line(spot))
    :link(left, right) => expect_answer(join(left.name, right.name), @model.link(left, right))
    :unlink(left, right) => {
      expect_answer(head().delete("/lines/{left}/neighbors/{right}"), @model.unlink(left, right))
    }
    :set_minimum(level, minimum) => {
      expect_answer(put_minimum(level.name, minimum), @model.set_minimum(level, minimum))
    }
    :claim_spot(who, spot) => {
      expect_answer(claim_as(@clients[Int(who)], spot.name), @model.claim_spot(who, spot))
    }
    :release(who, spot) => {
      expect_answer(release_as(@clients[Int(who)], spot.name), @model.release(who, spot))
    }
    :hand_over(caller, spot, to) => {
      // With no caller, it's the line's holder, since anyone else is just refused.
      who = caller else @model.holders.get(spot) else :head
      reply = hand_over_as(@clients[Int(who)], spot.name, to.name)
      expect_answer(reply, @model.hand_over(who, spot, to))
    }
    :propose(who, first, first_climb, second, second_climb) => {
      @claim_and_propose(who, Map.of_pairs([(first, first_climb), (second, second_climb)]))
    }
    :approve(back) => if @pick(back) is some(at) {
      expect_answer(ask_approval(@ids[at]), @model.approve(at))
    }
    :reject(back) => if @pick(back) is some(at) {
      expect_answer(reject_as(head(), @ids[at]), @model.reject(at))
    }
    :withdraw(who, back) => if @pick(back) is some(at) {
      expect_answer(withdraw_as(@clients[Int(who)], @ids[at]), @model.withdraw(who, at))
    }
    :add_day(is_new) => {
      day = if is_new { @model.days.size } else { 0 }
      expect_answer(make_day(day_name(day)), @model.add_day(day))
    }
    :put_in(who, day, back) => if @pick(back) is some(at) { @book(who, @pick_day(day), at) }
    :take_out(who, day_back, back) => if @pick(back) is some(at) {
      day = @pick_day(day_back)
      reply = take_out_as(@clients[Int(who)], day_name(day), @ids[at])
      expect_answer(reply, @model.take_out(who, day, at))
    }
    :gather => @gather()
    :cancel_day(back) => {
      day = @pick_day(back)
      expect_answer(cancel_day(day_name(day)), @model.cancel_day(day))
    }
    :approve_day(back, misnamed) => @ask_day_approval(@pick_day(back), misnamed)
    :crash => {
      kill()
      start([])
    }
  }
}

fn Twin.pick(self, back: Few) -> Int? {
  if @ids.is_empty() { none } else { @ids.size - 1 - back % @ids.size }
}

// A run opens with a day, so there's always one to pick. The latest is the likeliest to be open.
fn Twin.pick_day(self, back: Few) -> Int { @model.days.size - 1 - back / 2 % @model.days.size }

fn day_name(day: Int) -> Text { "day-{day.zero_pad(3)}" }

fn Twin.book(edit self, who: Who, day: Int, at: Int) {
  expect_answer(put_in_as(@clients[Int(who)], day_name(day), @ids[at]), @model.put_in(who, day, at))
}

// Has every pending reset put in an open day, since single steps seldom get several into one.
fn Twin.gather(edit self) {
  if @model.days[@pick_day(0)].status != "open" { @take_step(:add_day(true)) }
  for at in reverse 0..@ids.size {
    if @model.proposals[at].status == "pending" { @book(:head, @pick_day(0), at) }
  }
}

// A misnamed day's list leaves a reset out, or has one more, which may be a repeat.
fn Twin.ask_day_approval(edit self, day: Int, misnamed: Few?) {
  var listed = @model.days[day].resets.keys()
  if misnamed == 3 {
    _ = listed.pop()
  } else if misnamed is some(back) and @pick(back) is some(at) {
    listed.push(at)
  }

  reply = approve_day(day_name(day), listed.map(at => @ids[at]))
  expect_answer(reply, @model.approve_day(day, listed))
}

fn Twin.claim_and_propose(edit self, who: Who, changes: Changes) {
  for spot, _ in changes { @take_step(:claim_spot(who, spot)) }
  words = changes.map((spot, climb) => (Text(spot.name), words_for(climb)))
  body = plan_of(words.map(((line, route)) => (line[..], route[..])))
  reply = @clients[Int(who)].post("/resets", body)
  expect_answer(reply, @model.propose(who, changes))
  if reply.status() == 201 { @ids.push(reply.text_at("id")) }
}

fn words_for(climb: Climb?) -> Text {
  shown = climb else return ""
  "{shown.hue} V{shown.grade()}"
}

data ShownRoute is Json { color: Text, grade: Int }
data ShownLine is Json { name: Text, neighbors: List<Text>, route: ShownRoute?, claimed_by: Text? }
data ShownBand is Json { name: Text, minimum: Int, routes: Int }

fn route_for(climb: Climb?) -> ShownRoute? {
  climb.map(up => ShownRoute { color: up.hue.name, grade: up.grade() })
}

fn expect_same_wall(gym: Model) {
  lines = Spot.all.filter(spot => gym.spots.has(spot)).map(spot => ShownLine {
    name: spot.name,
    neighbors: Spot.all.filter(other => gym.links.has((spot, other))).map(other => "{other}"),
    route: route_for(gym.wall.get(spot)),
    claimed_by: gym.holders.get(spot).map(who => "{who}"),
  })

  expect json.decode<List<ShownLine>>(head().get("/lines").json_at("lines")) == lines

  bands = Level.all.map(level => {
    ShownBand { name: level.name, minimum: gym.minimum(level), routes: count_in(gym.wall, level) }
  })

  expect json.decode<List<ShownBand>>(head().get("/bands").json_at("bands")) == bands
}

fn expect_same_setters(gym: Model) {
  names = Who.all.filter(who => gym.hired.has(who)).map(who => "{who}")
  expect json.decode<List<Text>>(head().get("/setters").json_at("setters")) == names
}

fn all_pages<T: Json + Owned>(list: Str, status: Str) -> List<T> {
  var items = List<T>(), from = ""
  loop {
    page = head().get("/{list}?status={status}&limit=200&from={from}")
    items.append(json.decode<List<T>>(page.json_at(list)))
    from = next_in(page) else return items
  }
}

data ListedReset is Json { id: Text, setter: Text, day: Text? }

data ShownReset is Json {
  status: Text,
  day: Text?,
  lines: Map<Text, ShownRoute?>,
  obstacle: Obstacle?,
}

fn Twin.day_shown(self, at: Int) -> Text? { @model.day_of(at).map(day => day_name(day)) }

fn Twin.expect_same_reset(self, at: Int) {
  proposal = @model.proposals[at]
  shown = json.decode<ShownReset>(head().get("/resets/{@ids[at]}").body)
  expect shown.status == proposal.status
  expect shown.lines
    == Map.of_pairs(proposal.changes.map((spot, climb) => ("{spot}", route_for(climb))))

  expect shown.day == @day_shown(at)
  obstacles: List<Obstacle> = if proposal.status != "pending" {
    []
  } else if @day_shown(at) is some(day) {
    [Obstacle { error: "in_day", message: "that reset is in the open day {day}" }]
  } else {
    @model.obstacles(proposal.changes)
  }

  expect shown.obstacle?.error == obstacles.first()?.error
  if shown.obstacle is some(obstacle) { expect obstacles.has(obstacle) }
}

fn Twin.expect_same_resets(self, status: Str) {
  var listed = List<ListedReset>()
  for at, proposal in @model.proposals {
    if proposal.status == status {
      @expect_same_reset(at)
      listed.push(ListedReset { id: @ids[at], setter: "{proposal.who}", day: @day_shown(at) })
    }
  }

  expect all_pages<ListedReset>("resets", status) == listed
}

data ShownClash is Json { line: Text, other: Text, color: Text }
data ShownOutlook is Json { name: Text, minimum: Int, routes: Int, after: Int, blocks: Bool }
data ShownPreview is Json { clashes: List<ShownClash>, clash_count: Int, bands: List<ShownOutlook> }
data ShownDay is Json { name: Text, status: Text, resets: List<Text>, preview: ShownPreview? }
data ListedDay is Json { name: Text, status: Text }

fn preview_for(gym: Model, changes: Changes) -> ShownPreview {
  wall = gym.wall_after(changes)
  var clashes = List<ShownClash>()
  for at, left in Spot.all {
    for right in Spot.all[at + 1..] {
      if gym.links.has((left, right)) and is_clash(wall, left, right) {
        clashes.push(ShownClash { line: left.name, other: right.name, color: wall[left].hue.name })
      }
    }
  }

  bands = Level.all.map(level => {
    (minimum, routes, after) =
      (gym.minimum(level), count_in(gym.wall, level), count_in(wall, level))
    ShownOutlook { name: level.name, minimum, routes, after, blocks: after < min(routes, minimum) }
  })

  ShownPreview { clash_count: clashes.size, clashes, bands }
}

fn Twin.expect_same_days(self, status: Str) {
  var listed = List<ListedDay>()
  for day, session in @model.days {
    if session.status != status { continue }
    (name, held) = (day_name(day), session.resets.keys().sorted())
    preview = if status == "open" { preview_for(@model, @model.changes_in(held)) } else { none }
    expect json.decode<ShownDay>(head().get("/days/{name}").body)
      == ShownDay { name, status, resets: held.map(at => @ids[at]), preview }
    listed.push(ListedDay { name, status })
  }

  expect all_pages<ListedDay>("days", status) == listed
}

// A run starts with two setters, a row of lines, routes on two of them, and a day.
fn opening_steps() -> List<Step> {
  first = Climb { hue: :red, level: :beginner, is_hard: true }
  second = Climb { hue: :blue, level: :intermediate }
  Spot.all.map(spot => Step.add_line(spot)) + [
    :add_setter(:ann),
    :add_setter(:bo),
    :link(:a, :b),
    :link(:b, :c),
    :link(:c, :d),
    :propose(:ann, :a, first, :c, second),
    :approve(0),
    :set_minimum(:beginner, 1),
    :add_day(true),
  ]
}

test "the server agrees with a plain model of the gym" (steps: Steps) with scenarios {
  set_time_limit(5m)
  with_server(() => {
    var twin = Twin {}
    for step in opening_steps() + steps {
      twin.take_step(step)
      expect_same_wall(twin.model)
      expect_same_setters(twin.model)
      twin.expect_same_resets("pending")
      twin.expect_same_days("open")
    }

    for status in ["approved", "rejected", "withdrawn"] { twin.expect_same_resets(status) }
    for status in ["approved", "cancelled"] { twin.expect_same_days(status) }
  })
}
