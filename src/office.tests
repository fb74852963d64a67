// The small register that most scenes start from.
import calls { Seen }
import tasks
import server/scenarios { TestClient }
import ./account { joined }
import ./contexts
import ./decisions
import ./people { engineer }
import ./proposals { Version }
import ./proposing { Request }
import ./reach { Standing }
import ./tools { ToolDetails }

// Eve is an accessibility engineer, and Ann is on a feature team. The desktop contains the editor
// and the terminal, and the editor contains the find bar. The screen reader is called Lector.
pub data Office {
  eve: TestClient,
  ann: TestClient,
  desktop: Text,
  editor: Text,
  find_bar: Text,
  terminal: Text,
  reader: Text,
}

pub fn open_office(
  desktop_name: Str = "Desktop",
  editor_name: Str = "Editor",
  reader_name: Str = "Lector",
) -> Office {
  eve = engineer("eve")
  desktop = eve.send(Server.contexts.add(none, desktop_name))
  editor = eve.send(Server.contexts.add(desktop, editor_name))
  find_bar = eve.send(Server.contexts.add(editor, "Find bar"))
  terminal = eve.send(Server.contexts.add(desktop, "Terminal"))
  reader = eve.send(Server.tools.add(ToolDetails { name: reader_name, kind: :screen_reader }))
  Office { eve, ann: joined("ann"), desktop, editor, find_bar, terminal, reader }
}

// The same office with a context for web content, whose id comes second, and a screen reader that
// has some keys.
pub fn open_reading_room() -> (Office, Text) {
  at = open_office(desktop_name: "Whole desktop", editor_name: "Text editor", reader_name: "Reader")
  web = at.eve.send(Server.contexts.add(at.desktop, "Web content"))
  at.reserve("Insert+T", at.desktop, "Read the title")
  at.reserve("Insert+Space then T", at.desktop, "Tell the time")
  at.reserve("H", web, "Next heading")
  (at, web)
}

pub fn Office.reserve(self, keys: Str, context_id: Str, purpose: Str) {
  @eve.send(Server.tools.reserve(@reader, Text(context_id), keys, purpose))
}

pub fn asking(keys: Str, context_id: Str, purpose: Str) -> Request {
  Request { purpose, team: "Writing", context_id: Text(context_id), keys, note: "" }
}

// Ann proposes a shortcut, for the Writing team. Returns its id.
pub fn Office.propose(self, keys: Str, context_id: Str, purpose: Str) -> Text {
  @ann.send(Server.proposing.propose(asking(keys, context_id, purpose)))
}

// The proposal as someone who looks at it now would see it.
pub fn Office.seen(self, id: Str) -> Seen<Version> {
  Seen.of(@ann.send(Server.proposals.one(id)).version)
}

pub fn Office.standing(self, id: Str) -> Standing {
  @ann.send(Server.proposals.one(id)).verdict.standing
}

pub fn Office.approve(self, id: Str) { @eve.send(Server.decisions.approve(@seen(id))) }

// Ann proposes a shortcut, and Eve approves it.
pub fn Office.settle(self, keys: Str, context_id: Str, purpose: Str) -> Text {
  id = @propose(keys, context_id, purpose)
  @approve(id)
  id
}

// How many milliseconds late one caller in a race is. `simulate` tries only about ten orders of a
// scene, but a test that takes these as a parameter gets another order with each input.
pub type Delay = Int where 0 <= it <= 2

pub fn hold_back(delay: Delay) {
  if delay > 0 { _ = tasks.sleep(1ms * delay) }
}
