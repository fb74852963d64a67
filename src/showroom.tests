// A lifelike register, for checking layout and for taking screenshots with `stet eval`.
import calls { Seen }
import test_tabs { css }
import server/scenarios { TestClient }
import ./contexts
import ./decisions
import ./helpers/accounts { engineer, invited }
import ./history
import ./main { play }
import ./proposals
import ./proposing { Request }
import ./rows { ToolKind }
import ./tools { ToolDetails }

const tree = """
  App windows | Whole desktop
  Task switcher | Whole desktop
  Notification center | Whole desktop
  Files | App windows
  Terminal | App windows
  Text editor | App windows
  Find and replace dialog | Text editor
  Web browser | App windows
  Web page | Web browser
  """

const approved = """
  Shell | Super+L | Lock the screen | Whole desktop
  Shell | Alt+Tab | Switch apps | Whole desktop
  Shell | Super+Shift+S | Take a screenshot | Whole desktop
  Windowing | Ctrl+W | Close the window | App windows
  Windowing | Ctrl+N | New window | App windows
  Windowing | Ctrl+, | Open settings | App windows
  Productivity | Ctrl+F | Find | Text editor
  Productivity | Ctrl+S | Save | Text editor
  Productivity | Ctrl+K Ctrl+S | Save all files | Text editor
  Productivity | Ctrl+K Ctrl+C | Comment out lines | Text editor
  Productivity | Ctrl+Space | Complete the word | Text editor
  Storage | F2 | Rename a file | Files
  """

const taken = """
  Lector | Insert+T | Read the window's title | Whole desktop
  Lector | Insert+Down | Read from here | Whole desktop
  Lector | Insert+Space H | Speech history | Whole desktop
  Lector | Num5 | Read this word | Whole desktop
  Lector | Ctrl | Stop speaking | Whole desktop
  Lector | H | Next heading | Web page
  Lector | G | Next graphic | Web page
  Loupe | Super+= | Zoom in | Whole desktop
  Loupe | Super+- | Zoom out | Whole desktop
  Voice Access | Ctrl+Space | Start listening | Whole desktop
  """

const waiting = """
  Productivity | Ctrl+K | Insert a link | Text editor
  Search | Ctrl+F | Search everywhere | Whole desktop
  Shell | Super+V | Clipboard history | Whole desktop
  Media | Super+V M | Mute the microphone | App windows
  Developer tools | Ctrl+Shift+T | New terminal tab | Terminal
  Storage | Ctrl+Shift+N | New folder | Files
  Web | G I | Go to the inbox | Web page
  """

// `ids` has each context, tool and proposal by its name.
pub data Showroom { priya: TestClient, marco: TestClient, ids: Map<Text, Text> }

fn cells(line: Str) -> List<Text> { line.split('|').list().map(cell => Text(cell.trim())) }

pub fn open_showroom() -> Showroom {
  var room = Showroom { priya: engineer("priya"), marco: invited("marco").0, ids: Map() }
  room.ids["Whole desktop"] = room.priya.send(Server.contexts.add(none, "Whole desktop"))
  for line in tree.lines() {
    [name, parent] = cells(line) else never
    room.ids[name] = room.priya.send(Server.contexts.add(room.ids[parent], name))
  }

  for line in approved.lines() {
    id = room.propose(line)
    room.priya.send(
      Server.decisions.approve(Seen.of(room.priya.send(Server.proposals.one(id)).version))
    )
  }

  room.record_tools()
  for line in waiting.lines() { _ = room.propose(line) }
  advice = "Single letters move around a page in browse mode. Could this take a modifier?"
  room.priya.send(Server.history.comment(room.ids["Go to the inbox"], advice))
  room
}

fn Showroom.propose(edit self, line: Str) -> Text {
  [team, keys, purpose, context] = cells(line) else never
  @ids[purpose] = @marco.send(Server.proposing.propose(Request {
    purpose,
    team,
    context_id: @ids[context],
    keys,
    note: "",
  }))

  @ids[purpose]
}

fn Showroom.record_tools(edit self) {
  for (name, kind) in [
    ("Lector", ToolKind.screen_reader),
    ("Loupe", :magnifier),
    ("Voice Access", :voice_control),
  ] {
    @ids[name] = @priya.send(Server.tools.add(ToolDetails { name, kind }))
  }

  for line in taken.lines() {
    [tool, keys, purpose, context] = cells(line) else never
    @priya.send(Server.tools.reserve(@ids[tool], @ids[context], keys, purpose))
  }
}

test "no screen is wider than a phone" with scenarios, test_tabs {
  set_time_limit(2m)
  play(() => {
    room = open_showroom()
    tab = room.priya.open_tab("/proposals/{room.ids["Go to the inbox"]}")
    tab.resize(390, 800)
    expect not tab.overflows_horizontally(css("html"))
    for address in ["/", "/proposals", "/propose", "/paste", "/tools", "/contexts"] {
      tab.visit(address)
      expect not tab.overflows_horizontally(css("html"))
    }
  })
}
