// What's true of every state that the server can reach. The rules only see the rows that a change
// touches, and this is about all of them. None of it runs: rules.stet has it proved.
part of state

pub spec fn State.is_valid(self) -> Bool {
  @neighbors_are_mutual()
    and @colors_are_distinct()
    and @used_lines_exist()
    and @pending_resets_hold_their_lines()
    and @claims_have_setters()
    and @pending_resets_have_setters()
    and @resets_match_their_days()
}

pub spec fn State.colors_are_distinct(self) -> Bool {
  every name: Text, other: Text {
    not (@are_linked(name, other) and @share_a_color(name, other))
  }
}

pub spec fn State.share_a_color(self, name: Str, other: Str) -> Bool {
  @routes.row(name) is some(route)
    and @routes.row(other) is some(beside)
    and route.color == beside.color
}

// A pending reset's lines stay claimed by its setter, so nothing else can change them meanwhile.
pub spec fn State.pending_resets_hold_their_lines(self) -> Bool {
  every id: Text, line: Text {
    if @resets.row(id) is some(reset) and reset.status == :pending and reset.plan.has(line) {
      @claims.row(line) is some(held) and held.setter == reset.setter and held.reset == id
    } else {
      @claims.row(line)?.reset != id
    }
  }
}

pub spec fn State.claims_have_setters(self) -> Bool {
  every line: Text {
    if @claims.row(line) is some(held) { @is_setter(held.setter) }
  }
}

// Removing a setter finds their pending resets through their claims, so it would miss an empty one.
pub spec fn State.pending_resets_have_setters(self) -> Bool {
  every id: Text {
    if @resets.row(id) is some(reset) and reset.status == :pending {
      @is_setter(reset.setter) and not reset.plan.is_empty()
    }
  }
}

// An open day holds only pending resets, an approved one only approved ones, and a cancelled one
// none.
pub spec fn State.resets_match_their_days(self) -> Bool {
  every id: Text {
    if @resets.row(id) is some(reset) and reset.day is some(name) {
      (reset.status == :pending and @days.row(name)?.status == :open)
        or (reset.status == :approved and @days.row(name)?.status == :approved)
    }
  }
}

// Whether this setter has no claim and no pending reset.
pub spec fn State.is_idle(self, setter: Str) -> Bool {
  every line: Text { @claims.row(line)?.setter != setter } and every id: Text {
    not (@resets.row(id) is some(reset) and reset.status == :pending and reset.setter == setter)
  }
}

pub spec fn State.is_setter(self, name: Str) -> Bool {
  name == head_name or @setters.row(name) is not none
}

pub spec fn State.used_lines_exist(self) -> Bool {
  every name: Text {
    if @claims.row(name) is not none or @routes.row(name) is not none {
      @lines.row(name) is not none
    }
  }
}

pub spec fn State.neighbors_are_mutual(self) -> Bool {
  every name: Text, other: Text {
    if @are_linked(name, other) { name != other and @are_linked(other, name) }
  }
}

pub spec fn State.are_linked(self, name: Str, other: Str) -> Bool {
  @lines.row(name) is some(line) and line.neighbors.has(other)
}

// The rules let any change by the head setter edit a minimum or a link, and one that got lost would
// let a bad reset through. So each of the head setter's routes claims which it leaves alone.
pub spec fn State.has_same_minimums(self, before: State) -> Bool {
  every band: Band { @minimum(band) == before.minimum(band) }
}

pub spec fn State.has_same_links(self, before: State) -> Bool {
  every name: Text, other: Text { @are_linked(name, other) == before.are_linked(name, other) }
}

pub proof fn new_state_is_valid() { claim State {}.is_valid() }
