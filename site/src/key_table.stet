// A table that has a column of keys, and whose search finds them however they're spelled.
import fields
import format { Flat }
import extra/data_table { Query }
import ../../share/key_parser
import ../../share/keys { Combination, spell }

// `details` has a field for each of the other columns, to sort, filter and search by. A table only
// searches text, so `found_by`, which isn't shown, repeats the search if the row has those keys.
pub type KeyRow<T> { pub id: Text, keys: Text, found_by: Text = "", pub details: Flat<T> }

pub KeyRow<T: fields.Fields> is fields.Fields

pub fn key_row<T: Owned>(id: Str, steps: [Combination], take details: T) -> KeyRow<T> {
  KeyRow { id, keys: spell(steps), details: Flat(details) }
}

pub fn keys_column() -> data_table.Column {
  data_table.column("keys", "Keys", also_shows: ["found_by"])
}

// Draw its `table`. It keeps its own query, unless you pass one and keep what `on.query` gives.
pub helper key_table<T: fields.Fields + Owned + Copy>(
  rows: List<KeyRow<T>>?,
  columns: [data_table.Column],
  default_sort: Str,
  query: Query? = none,
  on.query: Query,
) {
  var own_query = Query {}
  live current = query else @own_query
  live sought = sought_by(@current.search)

  live marked = if rows is some(all) and @sought is some(wanted) {
    marked_for(wanted, all)
  } else {
    rows
  }

  pub live table = data_table.table(
    @marked,
    row => row.id,
    columns,
    @current,
    default_sort: default_sort,
    on.query: ask(value),
  )

  fn ask(next: Query) {
    if query is none { @own_query = next } else { on.query(next) }
  }
}

// A search, with its keys in the register's own spelling.
data Sought { search: Text, keys: Text }

// It's none if the search can't be read as keys.
fn sought_by(search: Str) -> Sought? {
  steps = key_parser.parse(search) catch _ { return none }
  Sought { search, keys: spell(steps) }
}

fn marked_for<T: Owned + Copy>(sought: Sought, take rows: List<KeyRow<T>>) -> List<KeyRow<T>> {
  longer_start: Text = "{sought.keys} then "
  for edit row in rows {
    if row.keys == sought.keys or row.keys.starts_with(longer_start) {
      row.found_by = sought.search
    }
  }

  rows
}
