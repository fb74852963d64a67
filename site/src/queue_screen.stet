// Every proposal, with how it stands and what intercepts it.
import calls
import fields
import icons { Icon }
import extra/data_table { FilterOption, Query, column }
import widgets/toasts
import ../../share/keys { spell }
import ../../src/account
import ../../src/decisions
import ../../src/queue { Listed }
import ../../src/reach { Standing, Verdict }
import ./entry_labels { Owner }
import ./group_bar { GroupBar }
import ./key_caps { KeyCaps }
import ./key_table { KeyRow, key_row, key_table, keys_column }
import ./layout { Shell }
import ./ticks { TickBox, ticking }
import ./verdict { StandingBadge, label_of }

// What the table sorts, filters and searches by, beside the keys.
data Details {
  purpose: Text,
  team: Text,
  author: Text,
  context: Text,
  standing: Standing,
  obstacle: Text,
}

Details is fields.Fields

fn row_of(listed: Listed) -> KeyRow<Details> {
  Listed { version, purpose, team, author, context, keys: steps, verdict: judged, .. } = listed
  obstacle = judged.conflicts.map(it => "{it.other.owner} {it.other.purpose}").join(" ")
  details = Details { purpose, team, author, context, standing: judged.standing, obstacle }
  key_row(version.id, steps, details)
}

fn columns() -> List<data_table.Column> {
  standings = Standing.all.map(it => FilterOption { value: it.name, label: label_of(it) })
  [
    column("purpose", "Shortcut", cell_class: "wrap", also_shows: ["author"]),
    keys_column(),
    column("context", "Context", filter: true, cell_class: "wrap"),
    column("team", "Team", filter: true, cell_class: "wrap"),
    column("standing", "Standing", options: standings),
    column("obstacle", "Clashes with", cell_class: "wrap"),
    data_table.actions_column("Decision", width: 104),
  ]
}

view QueueScreen(
  edit search: Text = "",
  edit filter: Text = "",
  edit sort: Text = "",
  edit page: Int = 1,
  edit page_size: Int = 25,
) at "/proposals" in Shell {
  live all = await Server.queue.list()
  live is_engineer = await Server.account.is_engineer()
  live by_id = Map.of(@all, listed => (listed.version.id, listed))
  live rows = @all.map(listed => row_of(listed))
  live query = Query {
    search: @search,
    filter: @filter,
    sort: @sort,
    page: @page,
    page_size: @page_size,
  }

  live keyed = key_table(
    @rows,
    columns(),
    "standing",
    query: @query,
    on.query: (@search, @filter, @sort, @page, @page_size) = value.parts(),
  )

  live ticks = ticking(@keyed.table.shown_query.search, @keyed.table.shown_query.filter)
  live matching = @keyed.table.matching_rows().map(row => copy @by_id[row.id].version)

  <title>"Proposals"</title>
  <main class="flow">
    <header>
      <hgroup>
        <h1>"Proposals"</h1><p>"What teams have asked for, and whether everyone could reach it."</p>
      </hgroup>
      <a class="button" href="/paste"><Icon name={icons.clipboard_list}/>"Paste a list"</a>
      <a class="button primary" href="/propose"><Icon name={icons.plus}/>"Propose a shortcut"</a>
    </header>
    <Tally all={@all} query={@query} on.query={@keyed.table.show(value)}/>
    <div class="stack">
      <data_table.Toolbar table={@keyed.table}/>
      if not @all.is_empty() {
        <GroupBar ticks={@ticks} matching={@matching} is_engineer={@is_engineer}/>
      }
      <data_table.Table
        table={@keyed.table}
        label="Proposals"
        empty="Nobody has proposed a shortcut yet."
      >
        view cell(row, field) {
          if @by_id.get(row.id) is some(listed) {
            <Cell listed={listed} field={field} ticks={@ticks}/>
          }
        }
      </data_table.Table>
      <data_table.Footer table={@keyed.table}/>
    </div>
  </main>
}

// Counts the open proposals of each standing. Pressing a count filters the table by it.
view Tally(all: [Listed], query: Query, on.query: Query) {
  <div class="tally" role="group" aria-label="Filter by standing">
    for standing in Standing.all.filter(it => it is not :declined | :withdrawn) key standing {
      is_chosen = query.filter_values("standing").has(standing.name)
      <button
        class="plain"
        aria-pressed={is_chosen}
        on.click={on.query(query.with_filter("standing", standing.name, not is_chosen))}
      >
        <b>"{all.count(it => it.verdict.standing == standing)} "</b>
        <StandingBadge standing={standing}/>
      </button>
    }
  </div>
}

view Cell(listed: Listed, field: Str, ticks: ticking) {
  match field {
    "purpose" => <div class="tickable">
      <TickBox ticks={ticks} listed={listed}/>
      <div class="two-lines">
        <a href="/proposals/{listed.version.id}">{listed.purpose}</a>" "
        <small>{listed.author}</small>
        if ticks.version_of(listed.version.id) is some(ticked) and ticked != listed.version {
          " " <span class="badge warning">"Changed since ticked"</span>
        }
      </div>
    </div>
    "keys" => <KeyCaps steps={listed.keys}/>
    "context" => "{listed.context}"
    "team" => "{listed.team}"
    "standing" => <StandingBadge standing={listed.verdict.standing}/>
    "obstacle" => <Obstacle verdict={listed.verdict}/>
    else => <QuickApproval listed={listed}/>
  }
}

view Obstacle(verdict: Verdict) {
  worst = verdict.conflicts.first() else return

  <div class="two-lines">
    if worst.other.holder is :tool {
      <Owner entry={worst.other}/>
    } else {
      <span>{worst.other.purpose}</span>
    }
    " "
    <small>
      "{spell(worst.other.binding.keys)} in {worst.other.context}"
      if verdict.conflict_count > 1 { ", and {verdict.conflict_count - 1} more" }
    </small>
  </div>
}

// A contested proposal is approved from its own page, which shows its rivals.
view QuickApproval(listed: Listed) {
  live decision = calls.deciding_on(listed.version)

  if listed.may_approve and listed.verdict.standing is :clear {
    <button
      class="small"
      aria-label="Approve {listed.purpose}"
      on.click={
        await Server.decisions.approve(@decision.seen)
        toasts.show("“{listed.purpose}” is now in effect.", kind: :success)
      }
    >
      "Approve"
    </button>
  }
}
