# Notes

## Open questions
There are none.

## Rules that must always hold
Two proposals *clash* when one equals or begins the other, and their contexts are the same or one contains the other. A tool hears every key first, so its keys *intercept* a shortcut when their contexts are the same or one contains the other, and the shortcut, read from any one of its steps to its end, equals, begins or is begun by the tool's keys.

1. Two proposals that clash are never both approved, even if two engineers press Approve at the same moment, and even if a context is moved afterward.
2. Only an accessibility engineer approves or declines a proposal, revokes an approval, or changes the contexts, the assistive tools or their keys.
3. Nothing gets approved while a tool intercepts it, at any step.
4. What's approved is what the engineer saw, and it can't be edited while it stays approved.
5. A proposal is made in its author's own name, and only they can revise it, withdraw it or undo that. It's never deleted, and once it's declined or withdrawn, nobody decides on it until they revise it or undo the withdrawal.
6. Undoing a withdrawal never changes a proposal's keys, context, purpose, team or note.
7. Every change to a proposal is in its history, under the name of whoever made it. The history is never rewritten, even by an undo.
8. The contexts form one tree, so none is ever inside itself. No shortcut is left without its context or its tool.
9. A visitor sees no person's name, no discussion, and no proposal that isn't approved.
10. Apart from an admin who is set up when the server starts, nobody gets an account without an admin's invitation.
11. How keys are spelled, even with a modifier's side, never changes what they clash with, and never hides them from a search for keys.
12. Any keys that the register writes out as text are read back as the same keys.
13. A tool's key never names a proposal that it doesn't catch.
14. A tool's key is never recorded in a context other than the one that its line names.
15. If the register hasn't changed since a list was checked, sending it gives each new proposal just the keys, context and standing that the check showed.
16. A list or a group takes effect whole or not at all, even at the same moment as another, and never does what acting on its proposals one by one would refuse.

| Who | May see | May do |
|-|-|-|
| A visitor | The contexts, and the keys in effect in each | Accept an invitation |
| A team member | Also every proposal, what it clashes with, its history, and the tools | Propose, singly or by a list, comment, revise or withdraw their own, and undo those withdrawals |
| An accessibility engineer | The same as a member | Also approve, decline and revoke, arrange the contexts, and record the tools' keys |
| An admin | The same as a member, and everyone's email address | What a member may, and invite people, disable them and give roles |

## Other rules
- The keys in effect can be seen without signing in. So the names of contexts, tools and teams, and what each approved shortcut does, are public to whoever can reach the server.
- A visitor can tell when an approved shortcut was proposed, since its id is public and starts with that time.
- Nobody can join by themselves, and the sign-in page says to ask an admin.
- An admin isn't an accessibility engineer. An admin gives out roles, and can't approve.
- An engineer may approve a proposal of their own. Its history shows that they did.
- Anyone but an engineer can propose, revise, withdraw, undo a withdrawal and comment 500 times a day in all. Each proposal that a list adds or a group changes counts as one. If they don't all fit, none is saved, and the message says how many are left today. The count starts again at midnight UTC.
- A team is a name on a proposal, and the app doesn't know who is in it. A proposal belongs to the person who made it.
- There's one top context, and no two contexts have the same name, whatever its case.
- When a context or a tool is named or renamed, each run of spaces, no-break ones and tabs included, is saved as one ordinary space. Then the name has to be unlike the others as they're saved. Other look-alikes are allowed.
- A new name or purpose of only spaces and zero-width characters (U+200B to U+200D, U+2060 and U+FEFF) is refused as empty.
- Saved names and purposes stay as they are, even when something else about a tool or a proposal is edited.
- A shortcut has one to five combinations, written in up to 400 bytes. Spelling doesn't matter: `shift+control+k` is Ctrl+Shift+K, and Cmd, Win and Meta are all Super.
- `Up Arrow`, `Down Arrow`, `Left Arrow`, `Right Arrow` and `Numpad 0` to `Numpad 9` are each one key, in any case, with or without the space. So `Left Arrow Alt` is two steps, and so is `Left ArrowUp`.
- In keys, a no-break space (U+00A0, U+2007 or U+202F) counts as a space.
- Key caps show a + between keys that are held together, which a screen reader gets once.
- Keys have their names on a US keyboard, so `?` has to be written as Shift+/.
- Left or Right, followed by only spaces and then Ctrl, Alt, Shift or Super in any spelling, means that modifier, so `Ctrl+Left Shift+K` is Ctrl+Shift+K. Anywhere else they're the arrows, as `ArrowLeft` and `←` always are.
- If reading a side names one modifier twice in a combination, as in `Ctrl+Left Ctrl+Right` or `Shift+Left Ctrl+Shift+Right`, the keys are refused, and the message says to write "then" after an arrow key. Any other repeat, as in `Ctrl+Ctrl+K`, counts once.
- Doubtful writing is taken as it stands. `H / Shift+H` and `1 - 6` are each one sequence of three steps, and `Left Insert+T` is two.
- When keys are pressed, only the letters A to Z go by what's printed on them, and the rest by their place on a US keyboard. So a French keyboard's comma is heard as M, and Num0 is never Insert.
- Insert and Caps Lock can be held as modifiers. A modifier that's pressed by itself is a combination of its own, so Insert doesn't clash with Insert+T.
- Where keys are pressed and not written, a step of nothing but Ctrl, Alt, Shift or Super isn't heard, since people tap Ctrl to silence a screen reader. Such a step has to be written, as do Esc, Tab and Shift+Tab.
- A combination of only modifiers, Insert and Caps Lock included, is refused if only spaces separate it from a different combination after it. So `Ctrl Space` is refused, and `Shift Shift` is two presses. The message says to use + for keys held together, or "then" for one after another. Spaces beside a + count for nothing.
- Two tools may take the same keys, since someone may use either. One tool can't have the same keys twice in one context. No two tools have the same name, and removing a tool frees all of its keys.
- Whatever already has some keys keeps them, whether its sequence is the shorter or the longer, and its context the outer or the inner. A waiting proposal is *unreachable* if that happens throughout its context, and *blocked in places* if it only happens in a context inside it. Neither can be approved.
- Each of a tool's keys counts as one clash, however many steps it catches. If the shortcut has several steps, the explanation names the earliest that's caught. The key caps mark the steps that the two share from there.
- Suggested keys are clear, and change the modifiers of the earliest step that's in dispute with anything, even a waiting proposal. If that isn't enough, as when two steps are caught, none are suggested.
- A tool's key is recorded even if a shortcut that it intercepts is already approved, since the tool takes it whatever the register says. The shortcut stays approved, and is marked as intercepted until someone deals with it.
- A proposal that clashes only with others that are waiting is *contested*, and may be approved. The others are then blocked.
- A proposal that clashes can still be made, so that it can be discussed. Revising one that was declined or withdrawn puts it back in the queue. Its author can withdraw an approved one, which frees its keys.
- A revision's entry in the history gives the new keys, purpose and context, and any team or note that it replaced.
- Contexts are listed by name. A move is refused if it would make two approved shortcuts clash, but not if it brings one under a tool's keys. The refusal names one such pair, the older first. A context can only be removed if it has no other contexts, no tool's keys and no proposals, even closed ones.
- A pasted list of a tool's keys can have 500 lines. One bad line refuses all of it, and the message names that line. Keys that are already recorded are left as they are. Its cells are read as a team's are, below, so a third names that line's context, and an unknown context or a fourth cell makes the line bad. A line that names none goes to the context under Where.
- A proposal's page explains its 20 worst clashes, and counts the rest. It shows its history 100 entries at a time, starting with the latest 100.
- Each of a tool's keys names 20 of the proposals that it intercepts, approved ones first and otherwise oldest first, and counts the rest.
- In the key map, the list of proposals, a tool's keys and a check's new lines, a search that can be read as keys also finds each row whose keys equal them or begin with them. That goes by whole steps, so `Win+V` finds Super+V then M, but `Win` doesn't. Any search also finds the rows whose text has all of its words, and filters apply to both.
- The list of proposals may be slow when thousands wait for the same first combination.

### Leaving a form
- In Propose a shortcut, Paste a list and Revise, someone who follows a link and goes Back finds each field as they left it, with no notice. A list has to be checked again.
- If the form is opened in another way, such as by a link or a reload, it says that it has what was left, and offers to discard that. If it now starts with another context or other keys, it offers to continue.
- What was left stays on the device until the form is sent or canceled, or its author signs out. Nobody who signs in later sees it. But if a session ends under the open form, its author can sign in again there and carry on.

### A team's pasted list
- A list has one team, one default context, one optional note, and up to 500 lines that aren't blank. Blank lines are ignored, but keep their numbers.
- A line has keys, a purpose and optionally a context's name, separated by tabs. Spaces around a cell, and empty cells at the end, are ignored. If one cell is left, it's `keys: purpose`, cut at the first colon. Quotation marks are ordinary text.
- A context's name matches in any case. If none matches, it's tried again with each run of spaces as one ordinary space, since that's how names are saved.
- A line is *bad* if the single form would refuse it, its context doesn't exist, or it has a fourth cell. One bad line refuses the whole list, and the message explains the first and counts the rest. Clashes don't refuse it.
- A line is *skipped* if a waiting or approved proposal, or an earlier line that isn't bad, has the same keys and context, and the same purpose and team in any case. If both do, it's said to repeat the proposal.
- A check saves nothing. It shows each new line's standing as it would be once they're all sent, and its worst clash. It's hidden when the form is edited, and doesn't follow later changes to the register. A list can be sent without one.
- Each new line becomes an ordinary proposal in the sender's name, with the list's note. Sending leads to the list of proposals, filtered by that team in whatever case it has been written.

### Deciding on many
- Anyone can tick up to 500 proposals. An engineer can approve them, or decline them with one reason, and an author can withdraw their own, even approved ones, or undo their withdrawal. Revoking is one at a time. A confirmation gives the count, and each history gets the entry that the single action would give it.
- "Select all" replaces the ticks with the rows that match at that moment, on every page, or with the first 500 in the order shown. A row that was already ticked stays as it was when it was ticked.
- Changing the search or the filters clears the ticks, and sorting and paging don't. A ticked proposal that stops matching stays in the group, and the page says so and offers to untick it.
- The whole group is refused if any one would be refused alone, has changed since it was ticked, or is named twice. A comment isn't a change. An approval is also refused if two in the group that are waiting clash, and both are at fault.
- A refusal names up to 20 proposals at fault, each with why, and counts the rest. The ticks stay. Unticking and ticking a changed proposal accepts it as it now is.

### Undoing a withdrawal
- Its author can undo a withdrawal at any time, with nothing to type. It's the same proposal, with its address and its discussion, and its history gets one entry that says so. On its own page, this takes one press and no confirmation.
- It comes back waiting, even if it had been approved, and even if its author is an engineer. The page says that an approval has to be given again.
- No clash stops it, whether with a waiting proposal, an approved one, a tool's keys or another in its group. It then stands as any waiting proposal with those keys would. Nor does a proposal that repeats it.
- It's refused if the proposal isn't withdrawn, or has changed since it was shown or ticked. A declined proposal has to be revised.
