# Reviews

## 2027-01-08, at 0c70e73

I ran the built server, called it directly, and used its page in Chromium. I tried:
- A visitor on every route, other people's undos, a demoted engineer, a disabled member, a repeated call, eight group undos at once, and killing the server before and during an undo.
- Double clicks, Back with a dialog open, a row that moves under the pointer, a proposal that changes during a confirmation or a revision, the 501st tick, and team names full of punctuation.
- Odd spellings of keys, pressed keys, odd line endings and cells in both kinds of list, and 9,000 calls with random text.
- Registers of up to 800 contexts and 24,000 approved shortcuts.

I found no way to approve two clashing proposals, to act on what isn't one's own, to lose data or to cause a panic. I didn't try a real screen reader.

### Bugs, worst first

**1. In a large register, moving any context holds up every save, and in the end no context can be moved.**
- Input: an engineer adds N apps inside Whole desktop. In each, they paste and approve the same 30 shortcuts, Ctrl+A to Ctrl+Z and Ctrl+0 to Ctrl+3. None clash. They then add an *empty* context, and move it into Text editor, which has no approved shortcuts. Meanwhile a member comments on a proposal.
- Right: it moves at once, as an empty context can't make anything clash. SPEC.md has engineers arrange the tree, and NOTES.md refuses a move only for a clash. README.md gave no limit for moves, and said that a crowded key doesn't slow one down.
- Seen: the comment waits as long as the move.

  | Apps | Approved | The move |
  |-|-|-|
  | 100 | 3,000 | 0.2 s |
  | 300 | 9,000 | 3 s |
  | 500 | 15,000 | 8 s |
  | 600 or 800 | 18,000 or 24,000 | Refused after 10 s, with "this needs more CPU time than a request's limit of 10000 ms: nothing was saved, so ask for less at once" |

  There's no less to ask for. With 700 apps, one press of Move on the page was sent three times, held up other saves for 29 s, and then failed. Fewer shortcuts do it if they start alike: with 4,000 approved that start with F10, a move takes 10 s.

**2. The same keys are suggested twice (small).**
- Input: a tool takes `Shift Shift Shift Shift Shift` in Whole desktop, as sticky keys does. Type `Shift` in a new proposal's Keys. Or approve `Ctrl+Shift` too, and type that.
- Right: different suggestions, such as Ctrl+Shift, Alt+Shift and Super+Shift.
- Seen: "These are free: Ctrl+Shift, Ctrl+Shift, Alt+Shift". In the second case, it's Alt+Shift, Alt+Shift and Super+Shift.

### For the owner to decide

I saw each of these. They're deliberate, or an owner could want them, but they could hurt a user.

1. **An undo doesn't bring back an approval.** This is the open question in NOTES.md. Approve Save, withdraw it and undo that: it's waiting, and missing from the keys in effect, though nothing took its keys. The ticket says "as it was". The confirmation for withdrawing a group doesn't say that some are approved, or that their approval will be lost.
2. **A mistaken withdrawal can't be told from an older one.** The list doesn't show when a proposal was withdrawn, or whether it had been approved. So selecting all that are withdrawn, and undoing, also brings back those that were dropped on purpose.
3. **The daily limit can stop an undo on the day of the mistake.** A member sends 200 lines and withdraws them. Undoing them all is refused, with 100 left, until midnight UTC.
4. **An undo can make a duplicate.** Send `Ctrl+S: Save`, withdraw it, send the list again, and undo. There are now two Saves, which contest each other.
5. **A tool's pasted list takes a third column as part of the purpose.** `H⇥Next heading⇥Web content`, where ⇥ is a tab, would name a context in a team's list. Here it records H in Whole desktop, for "Next heading Web content", with no warning. H is then unreachable in Text editor. The dialog does ask for two columns.
6. **A colon that's meant as a key cuts the keys short.** In either kind of list, `G then :: Go to line` is read as G alone, for ": Go to line". A "then" with nothing after it is accepted everywhere.
7. **Limits that the owner has already accepted still hide clashes.** After a tool's `K / Shift+K` is pasted, Shift+K is called clear and can be approved. F2 can be approved in both Text editor and a look-alike with a zero-width space in its name. Pressing Insert+T with the number pad's Insert records Num0 then T.
8. **Selecting a context low in a long tree seems to do nothing.** Under Contexts, with 63 of them in a window 1,000 pixels high, selecting the last leaves its panel out of sight at the top of the page.
