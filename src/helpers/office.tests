// The small register that most scenes start from.
import calls { Seen }
import server/scenarios { TestClient }
import ../contexts
import ../decisions
import ../history
import ../lists { Sent }
import ../proposals { Version }
import ../proposing { Request }
import ../queue { Listed }
import ../reach { Standing }
import ../rows { Deed }
import ../team_lines { Pasted }
import ../tools { ToolDetails }
import ./accounts { engineer, member }

// Eve is an accessibility engineer, and Ann is on a feature team. Whole desktop contains Text
// editor, Terminal and Web content, and Text editor contains Find bar. Lector is a screen reader.
pub data Office {
  eve: TestClient,
  ann: TestClient,
  desktop: Text,
  editor: Text,
  find_bar: Text,
  terminal: Text,
  web: Text,
  lector: Text,
}

// No keys are taken, and nothing is proposed.
pub fn open_office() -> Office {
  eve = engineer("eve")
  desktop = eve.send(Server.contexts.add(none, "Whole desktop"))
  editor = eve.send(Server.contexts.add(desktop, "Text editor"))
  find_bar = eve.send(Server.contexts.add(editor, "Find bar"))
  terminal = eve.send(Server.contexts.add(desktop, "Terminal"))
  web = eve.send(Server.contexts.add(desktop, "Web content"))
  lector = eve.send(Server.tools.add(ToolDetails { name: "Lector", kind: :screen_reader }))
  Office { eve, ann: member("ann"), desktop, editor, find_bar, terminal, web, lector }
}

pub fn open_with_lectors_keys() -> Office {
  at = open_office()
  at.reserve("Insert+T", at.desktop, "Read the title")
  at.reserve("Insert+Space then T", at.desktop, "Tell the time")
  at.reserve("H", at.web, "Next heading")
  at
}

pub fn Office.reserve(self, keys: Str, context_id: Str, purpose: Str) {
  @eve.send(Server.tools.reserve(@lector, Text(context_id), keys, purpose))
}

pub fn asking(keys: Str, context_id: Str, purpose: Str) -> Request {
  Request { purpose, team: "Writing", context_id: Text(context_id), keys, note: "" }
}

// Ann proposes a shortcut, for the Writing team. Returns its id.
pub fn Office.propose(self, keys: Str, context_id: Str, purpose: Str) -> Text {
  @ann.send(Server.proposing.propose(asking(keys, context_id, purpose)))
}

// The proposal as someone who looks at it now would see it.
pub fn Office.seen(self, id: Str) -> Seen<Version> {
  Seen.of(@ann.send(Server.proposals.one(id)).version)
}

pub fn Office.standing(self, id: Str) -> Standing {
  @ann.send(Server.proposals.one(id)).verdict.standing
}

pub fn Office.approve(self, id: Str) { @eve.send(Server.decisions.approve(@seen(id))) }

// Ann proposes a shortcut, and Eve approves it.
pub fn Office.settle(self, keys: Str, context_id: Str, purpose: Str) -> Text {
  id = @propose(keys, context_id, purpose)
  @approve(id)
  id
}

// The editor is the default context.
pub fn Office.pasted(self, list: Str, team: Str = "Writing") -> Pasted {
  Pasted { list, team, context_id: copy @editor, note: "" }
}

// Ann sends a list.
pub fn Office.send_list(self, list: Str) -> Sent { @ann.send(Server.lists.send(@pasted(list))) }

// ## Finding proposals

// Every proposal, oldest first.
pub fn Office.listed(self) -> List<Listed> { @ann.send(Server.queue.list()).reversed() }

// The proposal that has this purpose, as it is now.
pub fn Office.version_of(self, purpose: Str) -> Version { @versions_of([purpose])[0] }

pub fn Office.versions_of(self, purposes: [Str]) -> List<Version> {
  listed = @listed()
  purposes.map(purpose => copy (listed.first_where(it => it.purpose == purpose) else never).version)
}

pub fn Office.standings(self, purposes: [Str]) -> List<Standing> {
  @versions_of(purposes).map(version => @standing(version.id))
}

// What was done to a proposal after it was made, and by whom.
pub fn Office.later_deeds(self, purpose: Str) -> List<(Text, Deed)> {
  events = @ann.send(Server.history.events(@version_of(purpose).id))
  events.items[1..].map(event => (copy event.person, copy event.deed))
}

// The purposes of the proposals that a group's refusal names.
pub fn at_fault(message: Str) -> List<Text> {
  message.lines().filter_map(line => some(Text((try line.strip_prefix("“")).cut_text("”").0)))
}
