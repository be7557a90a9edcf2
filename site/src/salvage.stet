// Reads a slot's text, which is a JSON list with a seed and an entry for each diary. Any entry,
// field or item that can't be read is passed over, and all the rest is kept.
import json { Json }
import ./diary/cast { Possession }
import ./diary/diary { MomentNumber }
import ./hunt/pickups { Pickups }
import ./hunt/recovery { Recovery }
import ./saves { SavedBookmarks }

pub trait Salvageable {
  blank() -> Self

  // This adds to what's there, so that two entries for one diary are put together.
  keep_readable(edit self, fields: json.Node)
}

// Text that isn't a list at all has no entries to tell apart, and gives none.
pub fn read<T: Salvageable + Json + Copy + Owned>(text: Str) -> Map<Int, T>? {
  // Reading it whole comes first, so that stet goes on checking changes to the saved type.
  json.decode_saved<Map<Int, T>>(text) catch _ { return read_each_entry<T>(text) }
}

fn read_each_entry<T: Salvageable + Copy + Owned>(text: Str) -> Map<Int, T>? {
  options = json.Options { allow_duplicates: true, keep_deeper_raw: true }
  document = json.parse_with(json.make_strict(text, :null), options) catch _ { return none }
  var all = Map<Int, T>()
  for entry in try document.root().as_list() {
    seed = entry.item(0).decode<Int>() catch _ { continue }
    fields = entry.item(1)
    if fields.as_object() is not none { all.get_or_insert(seed, T.blank()).keep_readable(fields) }
  }

  all
}

SavedBookmarks is Salvageable {
  fn blank() -> SavedBookmarks { SavedBookmarks {} }

  fn keep_readable(edit self, fields: json.Node) {
    if fields.at("is_kettle_found").as_bool() == true { @is_kettle_found = true }
    @bookmarks += readable<MomentNumber>(fields.at("bookmarks"))
  }
}

Recovery is Salvageable {
  fn blank() -> Recovery { Recovery {} }

  fn keep_readable(edit self, fields: json.Node) {
    @demanded += readable<Possession>(fields.at("demanded"))
    @fetched += readable<Possession>(fields.at("fetched"))
    for (thing, moment) in readable<(Possession, MomentNumber)>(fields.at("offers")) {
      @offers[thing] = moment
    }
  }
}

Pickups is Salvageable {
  fn blank() -> Pickups { Pickups {} }

  fn keep_readable(edit self, fields: json.Node) {
    @taken += readable<Possession>(fields.at("taken"))
  }
}

fn readable<T: Json + Owned>(list: json.Node) -> List<T> {
  var items = List<T>()
  for item in list.as_list() else json.no_items {
    items.push(item.decode<T>() catch _ { continue })
  }

  items
}
