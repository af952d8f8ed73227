// Sending a list a page at a time. The store's own `page` starts again at a cursor that it doesn't
// know, so callers get a marker of ours instead, which can be checked.
import crc
import error
import server/http
import server/store
import ./state { DayStatus, State, Status }

type PageSize = Int where 1 <= it <= 200

// The part of a query that every list shares. It asks for the page that follows the marker `from`,
// or for the first page if that's empty.
pub data Range is http.Query { from: Text = "", limit: PageSize = 50 }

// There's a list for each status.
pub type PagedList = days(DayStatus) | resets(Status)

// `rows` has to be what's in this list now.
pub fn PagedList.page<Row: Copy + Owned, Item: Copy + Owned>(
  self,
  state: State,
  take rows: store.Iter<Text, Row, store.InMemory, store.ByIndex<Text>>,
  range: Range,
  to_item: fn(Text, Row) -> Item,
) -> store.Page<Item> {
  last_shown: Text? = if range.from.is_empty() {
    none
  } else {
    error.check_field("from", @key_in(state, range.from), "it must be a next of this list")
  }

  found = rows.after(last_shown).page("", range.limit, (key, row) => (copy key, to_item(key, row)))
  next = found.next.map(_ => marker(@name(), found.items[found.items.size - 1].0))
  store.Page { items: found.items.map(((_, item)) => item), next }
}

// This is in each marker, and callers may keep those for good, so it can't be changed.
fn PagedList.name(self) -> Text {
  match self {
    :days(status) => "{status}-days"
    :resets(status) => "{status}-resets"
  }
}

// The checksum keeps a damaged marker from passing for another row's. It's no secret.
fn marker(list: Str, key: Str) -> Text { "{list}.{key}.{crc.crc32(0, key).hex(8)}" }

// Returns none unless this list could have given `from`. No key has a dot.
fn PagedList.key_in(self, state: State, from: Str) -> Text? {
  key = try from.split('.').get(1)
  if from == marker(@name(), key) and @has_held(state, key) { key } else { none }
}

// A day starts out open and a reset pending. Each is decided at most once, and is never removed.
fn PagedList.has_held(self, state: State, key: Str) -> Bool {
  match self {
    :days(status) => state.days.get(key) is some(day) and (status == :open or day.status == status)
    :resets(status) => {
      state.resets.read(key, reset => status == :pending or reset.status == status) == true
    }
  }
}
