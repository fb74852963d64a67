// The small register that most scenes start from.
import calls { Seen }
import tasks
import server/scenarios { TestClient }
import ./contexts
import ./decisions
import ./list_lines { Pasted }
import ./lists { Sent }
import ./people { engineer, member }
import ./proposals { Version }
import ./proposing { Request }
import ./queue { Listed }
import ./reach { Standing }
import ./tools { ToolDetails }

// Eve is an accessibility engineer, and Ann is on a feature team. Whole desktop contains Text
// editor, Terminal and Web content, and Text editor contains Find bar. Lector is a screen reader.
pub data Office {
  eve: TestClient,
  ann: TestClient,
  desktop: Text,
  editor: Text,
  find_bar: Text,
  terminal: Text,
  web: Text,
  lector: Text,
}

// No keys are taken, and nothing is proposed.
pub fn open_office() -> Office {
  eve = engineer("eve")
  desktop = eve.send(Server.contexts.add(none, "Whole desktop"))
  editor = eve.send(Server.contexts.add(desktop, "Text editor"))
  find_bar = eve.send(Server.contexts.add(editor, "Find bar"))
  terminal = eve.send(Server.contexts.add(desktop, "Terminal"))
  web = eve.send(Server.contexts.add(desktop, "Web content"))
  lector = eve.send(Server.tools.add(ToolDetails { name: "Lector", kind: :screen_reader }))
  Office { eve, ann: member("ann"), desktop, editor, find_bar, terminal, web, lector }
}

pub fn open_with_lectors_keys() -> Office {
  at = open_office()
  at.reserve("Insert+T", at.desktop, "Read the title")
  at.reserve("Insert+Space then T", at.desktop, "Tell the time")
  at.reserve("H", at.web, "Next heading")
  at
}

pub fn Office.reserve(self, keys: Str, context_id: Str, purpose: Str) {
  @eve.send(Server.tools.reserve(@lector, Text(context_id), keys, purpose))
}

pub fn asking(keys: Str, context_id: Str, purpose: Str) -> Request {
  Request { purpose, team: "Writing", context_id: Text(context_id), keys, note: "" }
}

// Ann proposes a shortcut, for the Writing team. Returns its id.
pub fn Office.propose(self, keys: Str, context_id: Str, purpose: Str) -> Text {
  @ann.send(Server.proposing.propose(asking(keys, context_id, purpose)))
}

// The proposal as someone who looks at it now would see it.
pub fn Office.seen(self, id: Str) -> Seen<Version> {
  Seen.of(@ann.send(Server.proposals.one(id)).version)
}

pub fn Office.standing(self, id: Str) -> Standing {
  @ann.send(Server.proposals.one(id)).verdict.standing
}

pub fn Office.approve(self, id: Str) { @eve.send(Server.decisions.approve(@seen(id))) }

// Ann proposes a shortcut, and Eve approves it.
pub fn Office.settle(self, keys: Str, context_id: Str, purpose: Str) -> Text {
  id = @propose(keys, context_id, purpose)
  @approve(id)
  id
}

// ## Lists

// Where the scenes on lists and groups start. Lector takes H in Web content, and Eve has proposed
// and approved the team Shell's Super+L, which is called Lock.
pub fn open_with_h_and_lock() -> Office {
  at = open_office()
  at.reserve("H", at.web, "Next heading")
  lock = Request { ..asking("Super+L", at.desktop, "Lock"), team: "Shell" }
  at.approve(at.eve.send(Server.proposing.propose(lock)))
  at
}

pub const list_a = """
  Ctrl+S: Save
  Ctrl+K\tInsert a link\t

  Ctrl+K then Ctrl+C\tComment out\ttext EDITOR
  H\tHelp\tWhole desktop
  Super+L then X\tLeave
  control+s: SAVE
  Alt + Left Arrow\tBack\tWeb content
  """

// Up to 1,000 lines that clash with nothing, whose purposes are Act 0, Act 1 and so on.
pub fn clear_lines(count: Int) -> Text {
  List.filled_by(count, n => Text("F9 {n / 100} {n / 10 % 10} {n % 10}: Act {n}")).join("\n")
}

// The editor is the default context.
pub fn Office.pasted(self, list: Str, team: Str = "Writing") -> Pasted {
  Pasted { list, team, context_id: copy @editor, note: "" }
}

// Ann sends a list.
pub fn Office.send_list(self, list: Str) -> Sent { @ann.send(Server.lists.send(@pasted(list))) }

// Every proposal, oldest first.
pub fn Office.listed(self) -> List<Listed> { @ann.send(Server.queue.list()).reversed() }

// ## Races

// How many milliseconds late one caller in a race is. `simulate` tries only about ten orders of a
// scene, but a test that takes these as a parameter gets another order with each input.
pub type Delay = Int where 0 <= it <= 2

pub fn hold_back(delay: Delay) {
  if delay > 0 { _ = tasks.sleep(1ms * delay) }
}
