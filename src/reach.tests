import ./clash { binding }

fn entry(holder: Holder, written: Str, place: Str) -> Entry {
  Entry {
    id: "{holder.name} {written} {place}",
    holder,
    binding: binding(written, place),
    purpose: "Read",
    owner: "Lector",
    context: place,
  }
}

// Judges "Ctrl+K then S" in the editor.
fn verdict(status: Status, entries: [read Entry]) -> Verdict {
  judge("own", status, binding("Ctrl+K S", "desktop/editor"), entries, 2)
}

test "a proposal is unreachable if what takes its keys covers its whole context" {
  (holder, written) = (each(Holder.tool, Holder.approved), each("Ctrl+K", "Ctrl+K S", "Ctrl+K S T"))
  place = each("desktop", "desktop/editor")
  expect verdict(:waiting, [entry(holder, written, place)]).standing == :unreachable
  expect verdict(:waiting, [entry(holder, written, "desktop/editor/find")]).standing == :blocked
  expect verdict(:waiting, [entry(holder, written, "desktop/terminal")]).standing == :clear
  expect verdict(:waiting, [entry(:waiting, written, place)]).standing == :contested
}

test "a proposal doesn't clash with itself" {
  itself = Entry { ..entry(:waiting, "Ctrl+K S", "desktop/editor"), id: "own" }
  expect verdict(:waiting, [itself]).standing == :clear
}

test "only a tool intercepts an approved shortcut, and nothing troubles a closed one" {
  tool = entry(:tool, "Ctrl+K", each("desktop", "desktop/editor/find"))
  expect verdict(:approved, [copy tool]).standing == :intercepted
  expect verdict(:approved, [entry(:waiting, "Ctrl+K", "desktop")]).standing == :in_effect
  expect verdict(each(:declined, :withdrawn), [tool]).conflict_count == 0
}

test "the worst conflicts come first, and the rest are counted" {
  found = verdict(:waiting, [
    entry(:waiting, "Ctrl+K", "desktop"),
    entry(:tool, "Ctrl+K", "desktop/editor/find"),
    entry(:approved, "Ctrl+K", "desktop"),
    entry(:tool, "Ctrl+K", "desktop"),
  ])
  expect found.standing == :unreachable and found.conflict_count == 4
  expect found.conflicts.map(it => it.other.id)
    == ["tool Ctrl+K desktop", "approved Ctrl+K desktop"]
}

test "an explanation says what takes the keys, and how" {
  expect verdict(:waiting, [entry(:tool, "Ctrl+K", "desktop")]).conflicts[0].explanation
    == "Lector takes Ctrl+K for “Read” in desktop. That fires before this sequence is finished, so this can never be reached. It's caught at step 1."
  longer = verdict(:waiting, [entry(:approved, "Ctrl+K S T", "desktop/editor/find")])
  expect longer.conflicts[0].explanation.ends_with(
    "These keys are taken as the start of that sequence, so this can't be reached there."
  )
}
