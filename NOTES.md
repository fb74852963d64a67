# Notes

## Open questions
There are none.

## Rules that must always hold
Two proposals *clash* when one equals or begins the other, and their contexts are the same or one contains the other. A tool hears every key first, so its keys *intercept* a shortcut when their contexts are the same or one contains the other, and the shortcut, read from any one of its steps to its end, equals, begins or is begun by the tool's keys.

1. Two proposals that clash are never both approved, even if two engineers press Approve at the same moment, and even if a context is moved afterward.
2. Only an accessibility engineer approves or declines a proposal, revokes an approval, or changes the contexts, the assistive tools or their keys.
3. Nothing gets approved while a tool intercepts it, at any step.
4. What's approved is what the engineer saw, and it can't be edited while it stays approved.
5. A proposal is made in its author's own name, and only they can revise it, withdraw it or undo that. It's never deleted, and once it's declined or withdrawn, nobody decides on it until they revise it or undo the withdrawal.
6. Undoing a withdrawal never changes a proposal's keys, context, purpose, team or note.
7. Every change to a proposal is in its history, under the name of whoever made it. The history is never rewritten, even by an undo.
8. The contexts form one tree, so none is ever inside itself. No shortcut is left without its context or its tool.
9. A visitor sees no person's name, no discussion, and no proposal that isn't approved.
10. Apart from an admin who is set up when the server starts, nobody gets an account without an admin's invitation.
11. How keys are spelled, even with a modifier's side, never changes what they clash with, and never hides them from a search for keys.
12. Any keys that the register writes out as text are read back as the same keys.
13. A tool's key never names a proposal that it doesn't catch.
14. A tool's key is never recorded in a context other than the one that its line names.
15. If the register hasn't changed since a list was checked, sending it gives each new proposal just the keys, context and standing that the check showed.
16. A list or a group takes effect whole or not at all, even at the same moment as another, and never does what acting on its proposals one by one would refuse.

| Who | May see | May do |
|-|-|-|
| A visitor | The contexts, and the keys in effect in each | Accept an invitation |
| A team member | Also every proposal, what it clashes with, its history, and the tools | Propose, singly or by a list, comment, revise or withdraw their own, and undo those withdrawals |
| An accessibility engineer | The same as a member | Also approve, decline and revoke, arrange the contexts, and record the tools' keys |
| An admin | The same as a member, and everyone's email address | What a member may, and invite people, disable them and give roles |

## Other rules

### People
- The names of contexts, tools and teams, and what each approved shortcut does, are public to whoever can reach the server.
- The sign-in page tells a visitor to ask an admin for an account. Admins can demote or disable each other.
- An engineer may approve a proposal of their own. Its history shows that they did.
- A team is a name on a proposal, and the app doesn't know who is in it. A proposal belongs to the person who made it.
- If a list or a group doesn't fit in the daily limit, none of it is saved, and the message says how many are left today.

### Names, contexts and tools
- There's one top context. No two contexts have the same name, whatever its case, and nor do two tools. Teams and people can have any names that aren't blank.
- When a context or a tool is named or renamed, each run of spaces, no-break ones and tabs included, is saved as one ordinary space. Then the name has to be unlike the others as they're saved, so an old name with extra spaces doesn't stop it.
- A new name or purpose of only spaces and zero-width characters (U+200B to U+200D, U+2060 and U+FEFF) is refused as empty. An edit doesn't check or tidy a name or a purpose that it leaves alone.
- Contexts are listed by name. A move isn't refused for bringing an approved shortcut under a tool's keys. If it's refused for a clash, the message names one pair, the older first.
- A context can only be removed if it has no other contexts, no tool's keys and no proposals, even closed ones. Removing a tool frees all of its keys.
- Two tools may take the same keys, since someone may use either. One tool can't have the same keys twice in one context.
- A tool's key is recorded even if it intercepts an approved shortcut, since the tool takes it whatever the register says.
- Each of a tool's keys names the proposals that it intercepts, approved ones first and otherwise oldest first, and counts those after the first 20.

### Writing and pressing keys
- A shortcut has one to five combinations, written in up to 400 bytes. Cmd, Win and Meta are all Super, and a no-break space (U+00A0, U+2007 or U+202F) counts as a space.
- `Up Arrow`, `Down Arrow`, `Left Arrow`, `Right Arrow` and `Numpad 0` to `Numpad 9` are each one key, in any case, with or without the space. So `Left Arrow Alt` is two steps, and so is `Left ArrowUp`.
- Left or Right, followed by only spaces and then Ctrl, Alt, Shift or Super in any spelling, means that modifier, so `Ctrl+Left Shift+K` is Ctrl+Shift+K. Anywhere else they're the arrows, as `ArrowLeft` and `←` always are.
- If reading a side names one modifier twice in a combination, as in `Ctrl+Left Ctrl+Right` or `Shift+Left Ctrl+Shift+Right`, the keys are refused, and the message says to write "then" after an arrow key. Any other repeat, as in `Ctrl+Ctrl+K`, counts once.
- Insert and Caps Lock can be held as modifiers. A modifier that's pressed by itself is a combination of its own, so Insert doesn't clash with Insert+T.
- A combination of only modifiers, Insert and Caps Lock included, is refused if only spaces separate it from a different combination after it. So `Ctrl Space` is refused, and `Shift Shift` is two presses. The message says to use + for keys held together, or "then" for one after another. Spaces beside a + count for nothing.
- Where keys are pressed and not written, a step of nothing but Ctrl, Alt, Shift or Super isn't heard, since people tap Ctrl to silence a screen reader. Such a step has to be written, as do Esc, Tab and Shift+Tab.
- Key caps show a + between keys that are held together, which a screen reader gets once.
- In the key map, the list of proposals, a tool's keys and a check's new lines, a search that can be read as keys finds each row whose keys equal them or begin with them. That goes by whole steps, so `Win+V` finds Super+V then M, but `Win` doesn't. Any search also finds the rows whose text has all of its words, and filters apply to both.

### Proposals
- Whatever already has some keys keeps them, whether its sequence is the shorter or the longer, and its context the outer or the inner.
- Each of a tool's keys counts as one clash, however many steps it catches. If the shortcut has several steps, the explanation names the earliest that's caught. The key caps mark the steps that the two share from there.
- Suggested keys change the modifiers of the earliest step that's in dispute with anything, even a waiting proposal. If that isn't enough, as when two steps are caught, none are suggested.
- A proposal that clashes can still be made, so that it can be discussed. Revising one that was declined or withdrawn puts it back in the queue. Its author can withdraw an approved one, which frees its keys.
- A revision's entry in the history gives the new keys, purpose and context, and any team or note that it replaced.
- A proposal's page explains its 20 worst clashes, and counts the rest. It shows its history 100 entries at a time, starting with the latest 100.
- A withdrawal can be undone at any time, with nothing to type, and on the proposal's own page with one press and no confirmation. The proposal keeps its address and its discussion, and its history gets one entry. The page says that an approval has to be given again, even an engineer's own.
- No clash or repeat stops an undo, even within its group. It's refused if the proposal isn't withdrawn, or has changed since it was shown or ticked.

### Leaving a form
- In Propose a shortcut, Paste a list and Revise, someone who follows a link and goes Back finds each field as they left it, with no notice. A list has to be checked again. Other forms put typed text back, but may only quote it once something has been chosen.
- If one of the three is opened in another way, such as by a link or a reload, it says that it has what was left, and offers to discard that. If it now starts with another context or other keys, it offers to continue.
- What was left stays on the device until the form is sent or canceled, or its author signs out. Nobody who signs in later sees it. But if a session ends under the open form, its author can sign in again there and carry on.

### Pasted lists
- Blank lines don't count toward the limit, but keep their numbers.
- Tabs separate a line's cells. Spaces around a cell, and empty cells at the end, are ignored. If one cell is left, it's cut at the first colon. Quotation marks are ordinary text.
- A context's name matches in any case. If none matches, it's tried again with each run of spaces as one ordinary space. A line that names none goes to the form's default context, which for a tool is under Where.
- A line is *bad* if the single form would refuse its keys or its purpose, its context doesn't exist, or it has a fourth cell. One bad line refuses the whole list, and the message explains the first. For a team, it counts them too. Clashes don't refuse a list.
- A team's line is *skipped* if a waiting or approved proposal, or an earlier line that isn't bad, has the same keys and context, and the same purpose and team in any case. If both do, it's said to repeat the proposal. A tool's line is skipped if the tool has those keys in that context.
- A check shows each new line's standing as it would be once they're all sent, and its worst clash. It's hidden when the form is edited, and doesn't follow later changes to the register. A list can be sent without one.
- Each of a team's new lines becomes an ordinary proposal in the sender's name, with the list's one team and its optional note. Sending leads to the list of proposals, filtered by that team in whatever case it has been written.

### Deciding on many
- Anyone who is signed in can tick proposals. A group is declined with one reason, and revoking is one at a time. A confirmation gives the count, and each history gets the entry that the single action would give it.
- "Select all" replaces the ticks with the rows that match at that moment, on every page, or with the first 500 in the order shown. A row that was already ticked stays as it was when it was ticked.
- Changing the search or the filters clears the ticks, and sorting and paging don't. A ticked proposal that stops matching stays in the group, and the page says so and offers to untick it.
- A group is refused if any proposal in it has changed since it was ticked, or is named twice. A comment isn't a change. If two that are waiting clash, an approval finds both at fault.
- A refusal names up to 20 proposals at fault, each with why, and counts the rest. The ticks stay. Unticking and ticking a changed proposal accepts it as it now is.
