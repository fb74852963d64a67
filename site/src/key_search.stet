// Lets a table's search find keys however they're spelled. A table only searches text, so each row
// has a field `found_by`, which isn't shown, and repeats the search if the row has those keys.
import extra/data_table
import ../../share/key_parser
import ../../share/keys { Combination, Sequence }

pub data Sought { search: Text, keys: Sequence }

// It's none if the search can't be read as keys.
pub fn sought_by(search: Str) -> Sought? {
  steps = key_parser.parse(search) catch _ { return none }
  Sought { search, keys: steps }
}

pub fn found_by(sought: Sought?, steps: [Combination]) -> Text {
  if sought is some(wanted) and steps.starts_with(wanted.keys) { wanted.search } else { "" }
}

pub fn column() -> data_table.Column { data_table.column("keys", "Keys", also_shows: ["found_by"]) }
