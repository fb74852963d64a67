// What a check has found in a pasted list.
import fields
import icons { Icon }
import extra/data_table { DataTable, column }
import ../../src/lists { Checked, Preview }
import ../../src/team_lines { Original }
import ./key_caps { KeyCaps }
import ./key_table { KeyRow, key_row, key_table, keys_column }
import ./verdict { StandingBadge, label_of }

// What the table sorts, filters and searches by, beside the keys. For a line that isn't new,
// `purpose` is its text.
data Details { number: Int, purpose: Text, context: Text = "", outcome: Text, detail: Text }

Details is fields.Fields

fn rows_of(checked: Checked, list: Str) -> List<KeyRow<Details>> {
  texts = list.lines()
  bad = checked.bad.map(line => key_row("{line.number}", [], Details {
    number: line.number,
    purpose: texts[line.number - 1],
    outcome: "Bad",
    detail: line.reason,
  }))

  skipped = checked.skipped.map(line => key_row("{line.number}", [], Details {
    number: line.number,
    purpose: texts[line.number - 1],
    outcome: "Skipped",
    detail: what_it_repeats(line.original),
  }))

  bad + skipped + checked.new.map(preview => key_row("{preview.number}", preview.keys, Details {
    number: preview.number,
    purpose: preview.purpose,
    context: preview.context,
    outcome: label_of(preview.verdict.standing),
    detail: worst_clash(preview),
  }))
}

fn what_it_repeats(original: Original) -> Text {
  match original {
    :line(number) => "Repeats line {number}."
    :proposal(_, purpose) => "Repeats the proposal “{purpose}”."
  }
}

fn worst_clash(preview: Preview) -> Text {
  worst = preview.verdict.conflicts.first() else return ""
  source: Text = if preview.rival_line is some(number) {
    "Clashes with line {number}. "
  } else {
    ""
  }

  others = preview.verdict.conflict_count - 1
  rest: Text = if others > 0 { " It clashes with {others} more." } else { "" }
  "{source}{worst.explanation}{rest}"
}

fn columns() -> List<data_table.Column> {
  [
    column("number", "Line"),
    keys_column(),
    column("purpose", "What it does", cell_class: "wrap"),
    column("context", "Context", cell_class: "wrap"),
    column("outcome", "Outcome", filter: true),
    column("detail", "Why", cell_class: "wrap"),
  ]
}

// `list` is the text that was checked.
pub view ListReport(list: Str, checked: Checked, ...section) {
  live previews = Map.of(checked.new, preview => (preview.number, preview))
  live originals = Map.of(checked.skipped, line => (line.number, line.original))
  live rows = rows_of(checked, list)
  live keyed = key_table(@rows, columns(), "number")

  <section class="stack" tabindex="-1" aria-labelledby="report-totals" ...>
    <hgroup>
      <h2 id="report-totals">{totals(checked)}</h2>
      <p>
        if checked.bad.is_empty() {
          "This is how the new lines would stand once they're all sent. Clashes don't stop that."
        } else {
          "The list can't be sent until its bad lines are corrected."
        }
      </p>
    </hgroup>
    <DataTable table={@keyed.table} label="Checked lines" empty="Every line is blank.">
      view cell(row, field) {
        line = row.details.value
        found: read Preview? = @previews.get(line.number)
        match (field, found, @originals.get(line.number)) {
          ("keys", some(preview), _) => <KeyCaps steps={preview.keys}/>
          ("outcome", some(preview), _) => <StandingBadge standing={preview.verdict.standing}/>
          ("outcome", _, some(_)) => <span class="badge">
            <Icon name={icons.skip_forward}/>{line.outcome}
          </span>
          ("outcome", _, _) => <span class="badge danger">
            <Icon name={icons.circle_x}/>{line.outcome}
          </span>
          ("detail", _, some(:proposal(id, _))) => <a href="/proposals/{id}">{line.detail}</a>
          else => "{@keyed.table.cell_text(row, field)}"
        }
      }
    </DataTable>
  </section>
}

fn totals(checked: Checked) -> Text {
  Checked { new, skipped, bad } = checked
  lines = (new.size + skipped.size + bad.size).with_noun("line", "lines")
  clear = new.count(preview => preview.verdict.standing is :clear)
  "{lines}: {new.size} new ({clear} clear), {skipped.size} skipped, {bad.size} bad"
}
