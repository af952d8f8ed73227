// A plain model of the gym, which main.tests compares with the server. It's written from SPEC.md,
// README.md and NOTES.md, with none of the server's code.
//
// Each action returns what the server should answer, as in "204" or "409 same_color".
import json { Json }

// The gym is tiny, so that random steps often meet.
pub type Who = ann | bo | head
pub type Spot = a | b | c | d
pub type Hue = red | blue

pub table Level | low: Int | high: Int {
  beginner      | 0        | 2
  intermediate  | 3        | 5
  advanced      | 6        | 8
  expert        | 9        | 17
}

// Its grade is at one edge of its band.
pub data Climb { hue: Hue, level: Level, is_hard: Bool = false }

pub fn Climb.grade(self) -> Int {
  if @is_hard { @level.high } else { @level.low }
}

pub type Changes = Map<Spot, Climb?>
pub data Proposal { who: Who, changes: Changes, status: Text = "pending" }

pub data Model {
  hired: Set<Who> = Set(),
  spots: Set<Spot> = Set(),
  links: Set<(Spot, Spot)> = Set(),  // Each is here both ways round.
  wall: Map<Spot, Climb> = Map(),
  holders: Map<Spot, Who> = Map(),
  minimums: Map<Level, Int> = Map(),
  proposals: List<Proposal> = [],
}

// ## Setters

pub fn Model.is_setter(self, who: Who) -> Bool { who == :head or @hired.has(who) }

pub fn Model.add_setter(edit self, who: Who) -> Text {
  if @is_setter(who) { return "409 name_taken" }
  @hired.add(who)
  "201"
}

pub fn Model.remove_setter(edit self, who: Who) -> Text {
  if not @hired.has(who) { return "404 not_found" }
  @hired.retain(other => other != who)
  @holders.retain((_, holder) => holder != who)
  for edit proposal in @proposals {
    if proposal.who == who and proposal.status == "pending" { proposal.status = "withdrawn" }
  }

  "204"
}

// ## The layout

pub fn Model.add_line(edit self, spot: Spot) -> Text {
  if @spots.has(spot) { return "409 name_taken" }
  @spots.add(spot)
  "201"
}

pub fn Model.remove_line(edit self, spot: Spot) -> Text {
  if not @spots.has(spot) { return "404 not_found" }
  if @wall.has(spot) or @holders.has(spot) { return "409 line_in_use" }
  @spots.retain(other => other != spot)
  @links.retain(((left, right)) => left != spot and right != spot)
  "204"
}

pub fn Model.link(edit self, left: Spot, right: Spot) -> Text {
  if left == right { return "400 bad_request" }
  if not @spots.has(left) or not @spots.has(right) { return "404 not_found" }
  if is_clash(@wall, left, right) { return "409 same_color" }
  @links.extend([(left, right), (right, left)])
  "204"
}

pub fn Model.unlink(edit self, left: Spot, right: Spot) -> Text {
  if not @spots.has(left) or not @spots.has(right) { return "404 not_found" }
  @links.retain(pair => pair != (left, right) and pair != (right, left))
  "204"
}

fn is_clash(wall: Map<Spot, Climb>, left: Spot, right: Spot) -> Bool {
  wall.has(left) and wall.get(left)?.hue == wall.get(right)?.hue
}

// ## Bands

pub fn Model.minimum(self, level: Level) -> Int { @minimums.get(level) else 0 }

pub fn Model.set_minimum(edit self, level: Level, minimum: Int) -> Text {
  @minimums[level] = minimum
  "200"
}

pub fn count_in(wall: Map<Spot, Climb>, level: Level) -> Int {
  wall.count((_, climb) => climb.level == level)
}

// ## Claims

pub fn Model.claim_spot(edit self, who: Who, spot: Spot) -> Text {
  if not @is_setter(who) { return "401 bad_key" }
  if not @spots.has(spot) { return "404 not_found" }
  if @holders.get(spot) is some(holder) and holder != who { return "409 already_claimed" }
  @holders[spot] = who
  "204"
}

pub fn Model.release(edit self, who: Who, spot: Spot) -> Text {
  if not @is_setter(who) { return "401 bad_key" }
  holder = @holders.get(spot) else return "404 not_found"
  if holder != who and who != :head { return "403 not_yours" }
  if @is_planned(spot) { return "409 in_pending_reset" }
  @holders.retain((held, _) => held != spot)
  "204"
}

fn Model.is_planned(self, spot: Spot) -> Bool {
  @proposals.any(proposal => proposal.status == "pending" and proposal.changes.has(spot))
}

// ## Resets

pub fn Model.propose(edit self, who: Who, changes: Changes) -> Text {
  if not @is_setter(who) { return "401 bad_key" }
  for spot, _ in changes {
    if @holders.get(spot) != who { return "409 not_claimed" }
    if @is_planned(spot) { return "409 in_pending_reset" }
  }

  @proposals.push(Proposal { who, changes })
  "201"
}

pub fn Model.withdraw(edit self, who: Who, at: Int) -> Text {
  if not @is_setter(who) { return "401 bad_key" }
  if @proposals[at].who != who { return "403 not_yours" }
  @set_aside(at, "withdrawn")
}

pub fn Model.reject(edit self, at: Int) -> Text { @set_aside(at, "rejected") }

fn Model.set_aside(edit self, at: Int, status: Str) -> Text {
  if @proposals[at].status != "pending" { return "409 not_pending" }
  @proposals[at].status = status
  "204"
}

pub fn Model.approve(edit self, at: Int) -> Text {
  if @proposals[at].status != "pending" { return "409 not_pending" }
  changes = copy @proposals[at].changes
  if @obstacles(changes).first() is some(obstacle) { return "409 {obstacle.error}" }
  @wall = @wall_after(changes)
  @holders.retain((spot, _) => not changes.has(spot))
  @proposals[at].status = "approved"
  "204"
}

pub data Obstacle is Json { error: Text, message: Text }

// Everything that stops these changes from going up now. The server names just one.
pub fn Model.obstacles(self, changes: Changes) -> List<Obstacle> {
  wall = @wall_after(changes)
  var found = List<Obstacle>()
  for (left, right) in @links {
    if is_clash(wall, left, right) {
      message = "{left} and {right} would be neighbors with the same color"
      found.push(Obstacle { error: "same_color", message })
    }
  }

  for level in Level.all {
    (had, has) = (count_in(@wall, level), count_in(wall, level))
    if has < had and has < @minimum(level) {
      message = "{level} routes would drop to {has}, and the minimum is {@minimum(level)}"
      found.push(Obstacle { error: "below_minimum", message })
    }
  }

  found
}

fn Model.wall_after(self, changes: Changes) -> Map<Spot, Climb> {
  var wall = copy @wall
  wall.retain((spot, _) => not changes.has(spot))
  for spot, change in changes {
    if change is some(climb) { wall[spot] = climb }
  }

  wall
}
