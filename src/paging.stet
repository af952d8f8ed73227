// Sending a list a page at a time. The store's own `page` starts again at a cursor that it doesn't
// know, so callers get a marker of ours instead, which can be checked.
import crc
import error
import server/store

pub type PageSize = Int where 1 <= it <= 200

// Returns the page of `rows` that follows the marker `from`, or the first page if that's empty.
// `list` names the list, as in "open-days". `has_held` says whether the row with a key has ever
// been in it.
pub fn page<Row: Copy + Owned, Item: Copy + Owned>(
  take rows: store.Iter<Text, Row, store.InMemory, store.ByIndex<Text>>,
  list: Str,
  from: Str,
  limit: PageSize,
  has_held: fn(Str) -> Bool,
  to_item: fn(Text, Row) -> Item,
) -> store.Page<Item> {
  last_shown: Text? = if from.is_empty() {
    none
  } else {
    error.check_field("from", key_in(list, from, has_held), "it must be a next of this list")
  }

  found = rows.after(last_shown).page("", limit, (key, row) => (copy key, to_item(key, row)))
  next = found.next.map(_ => marker(list, found.items[found.items.size - 1].0))
  store.Page { items: found.items.map(((_, item)) => item), next }
}

// The checksum keeps a damaged marker from passing for another row's. It's no secret.
fn marker(list: Str, key: Str) -> Text { "{list}.{key}.{crc.crc32(0, key).hex(8)}" }

// Returns none unless this list could have given `from`. No key has a dot.
fn key_in(list: Str, from: Str, has_held: fn(Str) -> Bool) -> Text? {
  key = try from.split('.').get(1)
  if from == marker(list, key) and has_held(key) { key } else { none }
}
