// What a check has found in a pasted list.
import fields
import icons { Icon }
import extra/data_table { DataTable, column }
import ../../share/keys { spell }
import ../../src/lists { CheckedLine, Finding, Preview }
import ./key_caps { KeyCaps }
import ./verdict { StandingBadge, label_of }

// What the table sorts, filters and searches by. For a line that isn't new, `purpose` is its text.
data Row {
  number: Int,
  keys: Text = "",
  purpose: Text,
  context: Text = "",
  outcome: Text,
  detail: Text,
}

Row is fields.Fields

fn row_of(line: CheckedLine, text: Str) -> Row {
  number = line.number
  match line.finding {
    :bad(reason) => Row { number, purpose: text, outcome: "Bad", detail: reason }
    :skipped(:line(earlier)) => Row {
      number,
      purpose: text,
      outcome: "Skipped",
      detail: "Repeats line {earlier}.",
    }
    :skipped(:proposal(_, purpose)) => Row {
      number,
      purpose: text,
      outcome: "Skipped",
      detail: "Repeats the proposal “{purpose}”.",
    }
    :new(preview) => Row {
      number,
      keys: spell(preview.keys),
      purpose: preview.purpose,
      context: preview.context,
      outcome: label_of(preview.verdict.standing),
      detail: worst_clash(preview),
    }
  }
}

fn worst_clash(preview: Preview) -> Text {
  worst = preview.verdict.conflicts.first() else return ""
  source: Text = if preview.rival_line is some(number) {
    "Clashes with line {number}. "
  } else {
    ""
  }

  others = preview.verdict.conflict_count - 1
  rest: Text = if others > 0 { " It clashes with {others} more." } else { "" }
  "{source}{worst.explanation}{rest}"
}

fn columns() -> List<data_table.Column> {
  [
    column("number", "Line"),
    column("keys", "Keys"),
    column("purpose", "What it does", cell_class: "wrap"),
    column("context", "Context", cell_class: "wrap"),
    column("outcome", "Outcome", filter: true),
    column("detail", "Why", cell_class: "wrap"),
  ]
}

// `list` is the text that was checked.
pub view ListReport(list: Str, lines: [CheckedLine], ...section) {
  live by_number = Map.of(lines, line => (line.number, line.finding))
  live texts = list.lines().map(text => Text(text))
  live rows = lines.map(line => row_of(line, @texts[line.number - 1]))
  live table = data_table.table(@rows, row => "{row.number}", columns(), default_sort: "number")

  <section class="stack" tabindex="-1" aria-labelledby="report-totals" ...>
    <hgroup>
      <h2 id="report-totals">{totals(lines)}</h2>
      <p>
        if lines.any(line => line.finding is :bad(_)) {
          "The list can't be sent until its bad lines are corrected."
        } else {
          "This is how the new lines would stand once they're all sent. Clashes don't stop that."
        }
      </p>
    </hgroup>
    <DataTable table={@table} label="Checked lines" empty="Every line is blank.">
      view cell(row, field) {
        if @by_number.get(row.number) is some(finding) {
          match (field, finding) {
            ("keys", :new(preview)) => <KeyCaps steps={preview.keys}/>
            ("outcome", _) => <Outcome finding={finding}/>
            ("detail", :skipped(:proposal(id, _))) => <a href="/proposals/{id}">{row.detail}</a>
            else => "{@table.cell_text(row, field)}"
          }
        }
      }
    </DataTable>
  </section>
}

fn totals(lines: [CheckedLine]) -> Text {
  bad = lines.count(line => line.finding is :bad(_))
  skipped = lines.count(line => line.finding is :skipped(_))
  clear = lines.count(line => line.finding is :new(preview) and preview.verdict.standing is :clear)
  new = lines.size - bad - skipped
  "{lines.size.with_noun("line", "lines")}: {new} new ({clear} clear), {skipped} skipped, {bad} bad"
}

view Outcome(finding: Finding) {
  match finding {
    :bad(_) => <span class="badge danger"><Icon name={icons.circle_x}/>"Bad"</span>
    :skipped(_) => <span class="badge"><Icon name={icons.skip_forward}/>"Skipped"</span>
    :new(preview) => <StandingBadge standing={preview.verdict.standing}/>
  }
}
