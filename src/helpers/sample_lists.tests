// Lists for a team to paste, the offices that they're pasted in, and what a check says of them.
import /share/keys { spell }
import ../lists { Preview }
import ../proposing { Request }
import ./office { Office, asking, open_office }

// Where the scenes on lists and groups start. Lector takes H in Web content, and Eve has proposed
// and approved the team Shell's Super+L, which is called Lock.
pub fn open_with_h_and_lock() -> Office {
  at = open_office()
  at.reserve("H", at.web, "Next heading")
  lock = Request { ..asking("Super+L", at.desktop, "Lock"), team: "Shell" }
  at.approve(at.eve.send(Server.proposing.propose(lock)))
  at
}

pub fn open_with_list_a() -> Office {
  at = open_with_h_and_lock()
  _ = at.send_list(list_a)
  at
}

// With H and Lock there, its lines get every standing that a waiting proposal can have.
pub const list_a = """
  Ctrl+S: Save
  Ctrl+K\tInsert a link\t

  Ctrl+K then Ctrl+C\tComment out\ttext EDITOR
  H\tHelp\tWhole desktop
  Super+L then X\tLeave
  control+s: SAVE
  Alt + Left Arrow\tBack\tWeb content
  """

// The `findings` for list_a, before it's sent.
pub const checked_a: List<Text> = [
  "1 is Ctrl+S in Text editor, clear",
  "2 is Ctrl+K in Text editor, contested, by Writing's Comment out of 1 on line 4",
  "4 is Ctrl+K then Ctrl+C in Text editor, contested, by Writing's Insert a link of 1 on line 2",
  "5 is H in Whole desktop, blocked, by Lector's Next heading of 1",
  "6 is Super+L then X in Text editor, unreachable, by Shell's Lock of 1",
  "7 repeats line 1",
  "8 is Alt+Left in Web content, clear",
]

// Each is bad in its own way, apart from the last.
pub const five_lines =
  "Ctrl Space: Complete\nF2\tRename\tNowhere\nF3\nF4\tGo\tText editor\textra\nF5: Reload"

// Up to 1,000 lines that clash with nothing, whose purposes are Act 0, Act 1 and so on.
pub fn clear_lines(count: Int) -> Text {
  List.filled_by(count, n => Text("F9 {n / 100} {n / 10 % 10} {n % 10}: Act {n}")).join("\n")
}

// What Ann is told of each line.
pub fn findings(at: Office, list: Str, team: Str = "Writing") -> List<Text> {
  checked = at.ann.send(Server.lists.check(at.pasted(list, team)))
  lines = checked.new.map(line => (line.number, in_words(line)))
    + checked.bad.map(line => (line.number, Text("is bad: {line.reason}")))
    + checked.skipped.map(line => match line.original {
      :line(number) => (line.number, Text("repeats line {number}"))
      :proposal(_, purpose) => (line.number, Text("repeats {purpose}"))
    })

  lines.sorted().map(((number, words)) => "{number} {words}")
}

fn in_words(shown: Preview) -> Text {
  var words: Text = "is {spell(shown.keys)} in {shown.context}, {shown.verdict.standing.name}"
  for worst in shown.verdict.conflicts {
    words += ", by {worst.other.owner}'s {worst.other.purpose} of {shown.verdict.conflict_count}"
  }

  if shown.rival_line is some(number) { words += " on line {number}" }
  words
}
