// The rows that the server saves. A form shows the message that follows each `where`.
import time
import unicode
import server/store
import /share/keys { Sequence }
import ./approved_index

pub type UserName = Text
  where not it.is_blank() and it.char_count() <= 100, "Enter a name of up to 100 characters."

// The name of a context, a tool or a team.
pub type Name = Text
  where not unicode.trim(it).is_empty() and it.char_count() <= 60,
    "Enter a name of up to 60 characters."

// What a shortcut does.
pub type Purpose = Text
  where not unicode.trim(it).is_empty() and it.char_count() <= 100,
    "Say what it does, in up to 100 characters."

pub type Note = Text where it.char_count() <= 2_000, "Keep it to 2,000 characters."

pub type Message = Text
  where not unicode.trim(it).is_empty() and it.char_count() <= 2_000,
    "Write a few words, in up to 2,000 characters."

// ## Contexts

// `path` has the ids of the contexts from the top of the tree down to this one. So one context
// contains another when its path begins the other's.
pub data Context { name: Name, path: List<Text> }

pub fn Context.parent_id(self) -> Text? {
  if @path.size >= 2 { @path[@path.size - 2] } else { none }
}

// The top context is under the parent "".
pub data ContextIndexes { name: store.Index<Text>, parent: store.Index<Text> }

pub ContextIndexes is store.Indexes<Text, Context> {
  fn add_keys(edit self, _id: Text, context: Context) {
    @name.add_unique(unicode.name_key(context.name))
    @parent.add(context.parent_id() else "")
  }
}

// ## Assistive tools

pub table ToolKind | label: Str {
  screen_reader    | "Screen reader"
  magnifier        | "Magnifier"
  voice_control    | "Voice control"
  switch_access    | "Switch access"
  keyboard_aid     | "Keyboard aid"
  other            | "Other tool"
}

pub data Tool { name: Name, kind: ToolKind }

// Keys that a tool takes for itself in a context, before any feature can hear them.
pub data Reservation { tool_id: Text, context_id: Text, keys: Sequence, purpose: Purpose }

// A tool's keys can only catch a step that they start with, which is what `start` has.
pub data ReservationIndexes {
  tool: store.Index<Text>,
  context: store.Index<Text>,
  start: store.Index<Text>,
}

pub ReservationIndexes is store.Indexes<Text, Reservation> {
  fn add_keys(edit self, _id: Text, reservation: Reservation) {
    @tool.add(reservation.tool_id)
    @context.add(reservation.context_id)
    @start.add(start_of(reservation.keys))
  }
}

pub fn start_of(sequence: Sequence) -> Text { sequence[0].text() }

// ## Proposals

// What a team asks for. `note` tells the engineers why.
pub data Terms { purpose: Purpose, team: Name, context_id: Text, keys: Sequence, note: Note }

pub type Status = waiting | approved | declined | withdrawn

// `revision` goes up with each change, so that a decision about an older one can be refused.
pub data Proposal {
  author_id: Text,
  terms: Terms,
  status: Status,
  revision: Int,
  changed_at: Moment,
}

// Proposals can only clash if they have the same `start`. `step` has each of their combinations,
// and approved_index.stet explains `approved`.
pub data ProposalIndexes {
  context: store.Index<Text>,
  start: store.Index<Text>,
  approved: store.Index<(Text, Text)>,
  step: store.Index<Text>,
}

pub ProposalIndexes is store.Indexes<Text, Proposal> {
  fn add_keys(edit self, _id: Text, proposal: Proposal) {
    claim every key: Text {
      @context.has(key) == ((old @context).has(key) or key == proposal.terms.context_id)
        and @start.has(key) == ((old @start).has(key) or key == start_of(proposal.terms.keys))
        and @step.has(key)
          == ((old @step).has(key) or any step in proposal.terms.keys { step.text() == key })
    }

    claim every key: (Text, Text) {
      is_added = approved_index.has_key(proposal, proposal.terms.keys.size, key)
      @approved.has(key) == ((old @approved).has(key) or is_added)
    }

    @context.add(proposal.terms.context_id)
    @start.add(start_of(proposal.terms.keys))
    approved_index.add_keys(edit @approved, proposal)
    for done, step in proposal.terms.keys {
      invariant every key: Text {
        @step.has(key)
          == ((old @step).has(key) or any it in proposal.terms.keys[..done] { it.text() == key })
      }

      @step.add(step.text())
    }
  }
}

// What someone did to a proposal. The first two have its keys and its context in words, as they
// were then.
pub type Deed =
  | proposed(Text)
  | revised(Text)
  | approved
  | declined(Message)
  | revoked(Message)
  | withdrew
  | commented(Message)
  | undid_withdrawal

pub data Event { deed: Deed, at: Moment }

// How many entries someone added to the histories, on the last day that they added any.
pub data Usage { day: time.Date, entries: Int }
