// The rows that the server saves. A form shows the message that follows each `where`.
import unicode
import server/store

pub type UserName = Text
  where not it.is_blank() and it.char_count() <= 100, "Enter a name of up to 100 characters."

// The name of a context, a tool or a team.
pub type Name = Text
  where not unicode.trim(it).is_empty() and it.char_count() <= 60,
    "Enter a name of up to 60 characters."

// `path` has the ids of the contexts from the top of the tree down to this one. So one context
// contains another when its path begins the other's.
pub data Context { name: Name, path: List<Text> }

pub fn Context.parent_id(self) -> Text? {
  if @path.size >= 2 { @path[@path.size - 2] } else { none }
}

// The top context is under the parent "".
pub data ContextIndexes { name: store.Index<Text>, parent: store.Index<Text> }

pub ContextIndexes is store.Indexes<Text, Context> {
  fn add_keys(edit self, _id: Text, context: Context) {
    @name.add_unique(unicode.name_key(context.name))
    @parent.add(context.parent_id() else "")
  }
}
