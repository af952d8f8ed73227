// A plain model of the gym, which model_comparison.tests compares with the server. It's written
// from SPEC.md, README.md, NOTES.md and the tickets, with none of the server's code.
//
// Each action returns what the server should answer, as in "204" or "409 same_color".
import json { Json }

// The gym is tiny, so that random steps often meet.
pub type Who = ann | bo | head
pub type Spot = a | b | c | d
pub type Hue = red | blue

pub table Level | low: Int | high: Int {
  beginner      | 0        | 2
  intermediate  | 3        | 5
  advanced      | 6        | 8
  expert        | 9        | 17
}

// Its grade is at one edge of its band.
pub data Climb { hue: Hue, level: Level, is_hard: Bool = false }

pub fn Climb.grade(self) -> Int {
  if @is_hard { @level.high } else { @level.low }
}

pub type Changes = Map<Spot, Climb?>
pub data Proposal { who: Who, changes: Changes, status: Text = "pending" }

// `resets` are positions in the model's proposals.
pub data Session { status: Text = "open", resets: Set<Int> = Set() }

pub data Model {
  hired: Set<Who> = Set(),
  spots: Set<Spot> = Set(),
  links: Set<(Spot, Spot)> = Set(),  // Each is here both ways round.
  wall: Map<Spot, Climb> = Map(),
  holders: Map<Spot, Who> = Map(),
  minimums: Map<Level, Int> = Map(),
  proposals: List<Proposal> = [],
  days: List<Session> = [],
}

// ## Setters

pub fn Model.is_setter(self, who: Who) -> Bool { who == :head or @hired.has(who) }

pub fn Model.add_setter(edit self, who: Who) -> Text {
  if @is_setter(who) { return "409 name_taken" }
  @hired.add(who)
  "201"
}

pub fn Model.remove_setter(edit self, who: Who) -> Text {
  if not @hired.has(who) { return "404 not_found" }
  @hired.retain(other => other != who)
  @holders.retain((_, holder) => holder != who)
  for at in 0..@proposals.size {
    if @proposals[at].who == who { _ = @set_aside(at, "withdrawn") }
  }

  "204"
}

// ## The layout

pub fn Model.add_line(edit self, spot: Spot) -> Text {
  if @spots.has(spot) { return "409 name_taken" }
  @spots.add(spot)
  "201"
}

pub fn Model.remove_line(edit self, spot: Spot) -> Text {
  if not @spots.has(spot) { return "404 not_found" }
  if @wall.has(spot) or @holders.has(spot) { return "409 line_in_use" }
  @spots.retain(other => other != spot)
  @links.retain(((left, right)) => left != spot and right != spot)
  "204"
}

pub fn Model.link(edit self, left: Spot, right: Spot) -> Text {
  if left == right { return "400 bad_request" }
  if not @spots.has(left) or not @spots.has(right) { return "404 not_found" }
  if is_clash(@wall, left, right) { return "409 same_color" }
  @links.extend([(left, right), (right, left)])
  "204"
}

pub fn Model.unlink(edit self, left: Spot, right: Spot) -> Text {
  if not @spots.has(left) or not @spots.has(right) { return "404 not_found" }
  @links.retain(pair => pair != (left, right) and pair != (right, left))
  "204"
}

pub fn is_clash(wall: Map<Spot, Climb>, left: Spot, right: Spot) -> Bool {
  wall.has(left) and wall.get(left)?.hue == wall.get(right)?.hue
}

// ## Bands

pub fn Model.minimum(self, level: Level) -> Int { @minimums.get(level) else 0 }

pub fn Model.set_minimum(edit self, level: Level, minimum: Int) -> Text {
  @minimums[level] = minimum
  "200"
}

pub fn count_in(wall: Map<Spot, Climb>, level: Level) -> Int {
  wall.count((_, climb) => climb.level == level)
}

// ## Claims

pub fn Model.claim_spot(edit self, who: Who, spot: Spot) -> Text {
  if not @is_setter(who) { return "401 bad_key" }
  if not @spots.has(spot) { return "404 not_found" }
  if @holders.get(spot) is some(holder) and holder != who { return "409 already_claimed" }
  @holders[spot] = who
  "204"
}

pub fn Model.release(edit self, who: Who, spot: Spot) -> Text {
  if not @is_setter(who) { return "401 bad_key" }
  holder = @holders.get(spot) else return "404 not_found"
  if holder != who and who != :head { return "403 not_yours" }
  if @is_planned(spot) { return "409 in_pending_reset" }
  @holders.retain((held, _) => held != spot)
  "204"
}

pub fn Model.hand_over(edit self, who: Who, spot: Spot, to: Who) -> Text {
  if not @is_setter(who) { return "401 bad_key" }
  if not @spots.has(spot) or not @holders.has(spot) { return "404 not_found" }
  if @holders[spot] != who { return "403 not_yours" }
  if not @is_setter(to) { return "404 not_found" }
  if to != who and @is_planned(spot) { return "409 in_pending_reset" }
  @holders[spot] = to
  "204"
}

fn Model.is_planned(self, spot: Spot) -> Bool {
  @proposals.any(proposal => proposal.status == "pending" and proposal.changes.has(spot))
}

// ## Resets

pub fn Model.propose(edit self, who: Who, changes: Changes) -> Text {
  if not @is_setter(who) { return "401 bad_key" }
  for spot, _ in changes {
    if @holders.get(spot) != who { return "409 not_claimed" }
    if @is_planned(spot) { return "409 in_pending_reset" }
  }

  @proposals.push(Proposal { who, changes })
  "201"
}

pub fn Model.withdraw(edit self, who: Who, at: Int) -> Text {
  if not @is_setter(who) { return "401 bad_key" }
  if @proposals[at].who != who { return "403 not_yours" }
  @set_aside(at, "withdrawn")
}

pub fn Model.reject(edit self, at: Int) -> Text { @set_aside(at, "rejected") }

fn Model.set_aside(edit self, at: Int, status: Str) -> Text {
  if @proposals[at].status != "pending" { return "409 not_pending" }
  @proposals[at].status = status
  for edit day in @days { day.resets.retain(other => other != at) }
  "204"
}

pub fn Model.approve(edit self, at: Int) -> Text {
  if @proposals[at].status != "pending" { return "409 not_pending" }
  if @day_of(at) is not none { return "409 in_day" }
  @put_up([at])
}

pub fn Model.changes_in(self, resets: [Int]) -> Changes {
  Map.of_pairs(resets.flat_map(at => @proposals[at].changes.map((spot, climb) => (spot, climb))))
}

fn Model.put_up(edit self, resets: [Int]) -> Text {
  changes = @changes_in(resets)
  if @obstacles(changes).first() is some(obstacle) { return "409 {obstacle.error}" }
  @wall = @wall_after(changes)
  @holders.retain((spot, _) => not changes.has(spot))
  for at in resets { @proposals[at].status = "approved" }
  "204"
}

pub data Obstacle is Json { error: Text, message: Text }

// Everything that stops these changes from going up now. The server names just one.
pub fn Model.obstacles(self, changes: Changes) -> List<Obstacle> {
  wall = @wall_after(changes)
  var found = List<Obstacle>()
  for (left, right) in @links {
    if is_clash(wall, left, right) {
      message = "{left} and {right} would be neighbors with the same color"
      found.push(Obstacle { error: "same_color", message })
    }
  }

  for level in Level.all {
    (had, has) = (count_in(@wall, level), count_in(wall, level))
    if has < had and has < @minimum(level) {
      message = "{level} routes would drop to {has}, and the minimum is {@minimum(level)}"
      found.push(Obstacle { error: "below_minimum", message })
    }
  }

  found
}

pub fn Model.wall_after(self, changes: Changes) -> Map<Spot, Climb> {
  var wall = copy @wall
  wall.retain((spot, _) => not changes.has(spot))
  for spot, change in changes {
    if change is some(climb) { wall[spot] = climb }
  }

  wall
}

// ## Days

// A day is known by its position. Asking for the one after the last makes it.
pub fn Model.add_day(edit self, day: Int) -> Text {
  if day < @days.size { return "409 name_taken" }
  @days.push(Session {})
  "201"
}

pub fn Model.day_of(self, at: Int) -> Int? { @days.find_where(day => day.resets.has(at)) }

fn Model.refuse_move(self, who: Who, day: Int, at: Int) -> Text? {
  if not @is_setter(who) { return "401 bad_key" }
  if who != :head and who != @proposals[at].who { return "403 not_yours" }
  if @days[day].status != "open" { return "409 not_open" }
  none
}

pub fn Model.put_in(edit self, who: Who, day: Int, at: Int) -> Text {
  if @refuse_move(who, day, at) is some(answer) { return answer }
  if @proposals[at].status != "pending" { return "409 not_pending" }
  if @day_of(at) is some(other) and other != day { return "409 in_day" }
  @days[day].resets.add(at)
  "204"
}

pub fn Model.take_out(edit self, who: Who, day: Int, at: Int) -> Text {
  if @refuse_move(who, day, at) is some(answer) { return answer }
  if not @days[day].resets.has(at) { return "404 not_found" }
  @days[day].resets.retain(other => other != at)
  "204"
}

pub fn Model.cancel_day(edit self, day: Int) -> Text {
  if @days[day].status != "open" { return "409 not_open" }
  @days[day] = Session { status: "cancelled" }
  "204"
}

pub fn Model.approve_day(edit self, day: Int, named: [Int]) -> Text {
  if named.any(at => named.count(other => other == at) > 1) { return "400 bad_request" }
  if @days[day].status != "open" { return "409 not_open" }
  if named.sorted() != @days[day].resets.keys().sorted() { return "409 day_changed" }
  if named.is_empty() { return "409 empty_day" }
  answer = @put_up(named)
  if answer == "204" { @days[day].status = "approved" }
  answer
}
