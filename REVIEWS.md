# Reviews

## 2027-01-08, at 0c70e73

I ran the built server, called it directly, and used its page in Chromium. I tried:
- A visitor on every route, other people's undos, a demoted engineer, a disabled member, a repeated call, eight group undos at once, and killing the server before and during an undo.
- Double clicks, Back with a dialog open, a row that moves under the pointer, a proposal that changes during a confirmation or a revision, the 501st tick, and team names full of punctuation.
- Odd spellings of keys, pressed keys, odd line endings and cells in both kinds of list, and 9,000 calls with random text.
- Registers of up to 800 contexts and 24,000 approved shortcuts.

I found no way to approve two clashing proposals, to act on what isn't one's own, to lose data or to cause a panic. I didn't try a real screen reader.

### Bugs, worst first

**1. In a large register, moving any context holds up every save, and in the end no context can be moved.**
- Input: an engineer adds N apps inside Whole desktop. In each, they paste and approve the same 30 shortcuts, Ctrl+A to Ctrl+Z and Ctrl+0 to Ctrl+3. None clash. They then add an *empty* context, and move it into Text editor, which has no approved shortcuts. Meanwhile a member comments on a proposal.
- Right: it moves at once, as an empty context can't make anything clash. SPEC.md has engineers arrange the tree, and NOTES.md refuses a move only for a clash. README.md gave no limit for moves, and said that a crowded key doesn't slow one down.
- Seen: the comment waits as long as the move.

  | Apps | Approved | The move |
  |-|-|-|
  | 100 | 3,000 | 0.2 s |
  | 300 | 9,000 | 3 s |
  | 500 | 15,000 | 8 s |
  | 600 or 800 | 18,000 or 24,000 | Refused after 10 s, with "this needs more CPU time than a request's limit of 10000 ms: nothing was saved, so ask for less at once" |

  There's no less to ask for. With 700 apps, one press of Move on the page was sent three times, held up other saves for 29 s, and then failed. Fewer shortcuts do it if they start alike: with 4,000 approved that start with F10, a move takes 10 s.

**2. The same keys are suggested twice (small).**
- Input: a tool takes `Shift Shift Shift Shift Shift` in Whole desktop, as sticky keys does. Type `Shift` in a new proposal's Keys. Or approve `Ctrl+Shift` too, and type that.
- Right: different suggestions, such as Ctrl+Shift, Alt+Shift and Super+Shift.
- Seen: "These are free: Ctrl+Shift, Ctrl+Shift, Alt+Shift". In the second case, it's Alt+Shift, Alt+Shift and Super+Shift.

### For the owner to decide

I saw each of these. They're deliberate, or an owner could want them, but they could hurt a user.

1. **An undo doesn't bring back an approval.** This is the open question in NOTES.md. Approve Save, withdraw it and undo that: it's waiting, and missing from the keys in effect, though nothing took its keys. The ticket says "as it was". The confirmation for withdrawing a group doesn't say that some are approved, or that their approval will be lost.
2. **A mistaken withdrawal can't be told from an older one.** The list doesn't show when a proposal was withdrawn, or whether it had been approved. So selecting all that are withdrawn, and undoing, also brings back those that were dropped on purpose.
3. **The daily limit can stop an undo on the day of the mistake.** A member sends 200 lines and withdraws them. Undoing them all is refused, with 100 left, until midnight UTC.
4. **An undo can make a duplicate.** Send `Ctrl+S: Save`, withdraw it, send the list again, and undo. There are now two Saves, which contest each other.
5. **A tool's pasted list takes a third column as part of the purpose.** `H⇥Next heading⇥Web content`, where ⇥ is a tab, would name a context in a team's list. Here it records H in Whole desktop, for "Next heading Web content", with no warning. H is then unreachable in Text editor. The dialog does ask for two columns.
6. **A colon that's meant as a key cuts the keys short.** In either kind of list, `G then :: Go to line` is read as G alone, for ": Go to line". A "then" with nothing after it is accepted everywhere.
7. **Limits that the owner has already accepted still hide clashes.** After a tool's `K / Shift+K` is pasted, Shift+K is called clear and can be approved. F2 can be approved in both Text editor and a look-alike with a zero-width space in its name. Pressing Insert+T with the number pad's Insert records Num0 then T.
8. **Selecting a context low in a long tree seems to do nothing.** Under Contexts, with 63 of them in a window 1,000 pixels high, selecting the last leaves its panel out of sight at the top of the page.

## 2027-01-08, a second review, at eab7d44

The code is as it was above, so those two bugs are still open. I looked where that review didn't, by calling the built server and using its page in Chromium. I tried:
- Accounts: repeated, withdrawn and disabled invitations, odd addresses, two admins demoting each other at once, changing a password, and changing ADMIN_EMAIL.
- Running it: a mail relay that's down across a restart, a second server on the same data, a log that's cut short, damaged or missing, data reached through a link, and opening the last release's data with 24,000 approved.
- The key map, the tools, dragging contexts, searching, paging a history, odd addresses, a phone's width, and the main screens with 800 contexts and 24,000 proposals.
- Forms: Back and reload, two tabs revising at once, a session that ends or a server that stops meanwhile, and a tool or a context that's removed or renamed meanwhile.

I found no wrong standing, no way into another's account and no panic. I didn't try a real screen reader or keyboard, the release build, or its backups.

### Bugs, worst first

**1. Renaming a context with many shortcuts holds up every save, and in the end is refused.** This is like bug 1 above, but nothing is moved.
- Input: in one context, an engineer pastes and approves N ribbon sequences, such as `Alt then H then A then B`, 500 at a time. None clash. They then rename that context. Meanwhile a member comments on a proposal.
- Right: it's renamed at once, since a name can't make anything clash. README.md gives no limit for renaming.
- Seen: it takes 0.4 s with 1,000, 1.7 s with 2,000, 4 s with 3,000 and 10 s with 5,000, where the comment waited 9.8 s. With 6,000, it's refused after 10 s, with "this needs more CPU time than a request's limit of 10000 ms: nothing was saved, so ask for less at once".

**2. Following a form's own link, and going Back, empties the form (small).**
- Input: Save (`Ctrl+S`) is waiting for Writing in Text editor. Under Paste a list, paste `Ctrl+S: Save` and some more lines for Writing, choose Text editor, and check the list. Follow "Repeats the proposal “Save”", and go Back. Or, under Propose a shortcut, choose Text editor, type `Ctrl+S` and a note, follow the link to the proposal that it clashes with, and go Back.
- Right: the form is as it was left. The form itself offers the link, and it does come back whole if its context came from the address and everything else was typed.
- Seen: all that was entered is gone from the form, and so is the check. A notice says "This page has changed, and your text may not have been saved", and quotes the fields run together, even 500 lines, to be copied back by hand. Keys that were pressed, and a context that was only clicked, aren't in it.
- Leaving by the header does the same once a context, a team or suggested keys have been chosen, or keys pressed. I also saw it under Revise and Tools, and after a reload of Paste a list.

### For the owner to decide

I saw each of these. An owner could want them, but they could hurt a user.

1. **A tool's Where goes back to the top context after each key.** Choose Web content, and record H. Then type L and its purpose, and press Enter. L is recorded in Whole desktop, and so is taken from every app. The field does show the change.
2. **A search for keys only finds the register's own spelling.** With Ctrl+Shift+K, Super+L and Ctrl+Space in effect, the key map finds nothing for `Shift+Ctrl+K`, `Win+L` or `Control+Space`, so they look free. NOTES.md says that a shortcut's spelling doesn't matter, and a visitor has no form to check keys in.
3. **A revision can reopen a decline that its author never saw.** A member opens Revise on a waiting proposal to mend its note, and an engineer then declines it. The form says nothing of that, and sending it puts the proposal back in the queue as clear. The history does show both.
4. **Pressing keys can record others.** I sent these as simulated key events, and the field shows the result each time. With Caps Lock remapped to Ctrl, Ctrl+K is heard as Ctrl+CapsLock+K. AltGr+E is heard as E. A step on a key that the register lacks, such as F13, is dropped with no message. Tapping Ctrl to silence a screen reader, with Insert still down after Insert+T, adds the step Ctrl+Insert.
5. **Esc throws away a tool's pasted list.** It closes the dialog with no question, and the list is empty when that's opened again.
