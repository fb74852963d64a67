// The proposals that are ticked in the list. A table's own selection has no limit, and drops a row
// that stops matching its filters, where a group has to be refused for that change.
import extra/data_table/selection
import ../../share/ticking { max_ticked }
import ../../src/proposals { Version }
import ../../src/queue { Listed }

// The ticks are cleared when the search or the filter changes.
pub helper ticking(search: Text, filter: Text) {
  var ticked = selection.empty<Version>()

  // Says why the last press ticked less than it asked for.
  pub var shortfall = ""

  // Each is as it was when it was ticked.
  pub live versions = @ticked.picked.values()

  task start_over {
    restart on search, filter

    clear()
  }

  pub fn version_of(id: Str) -> Version? { @ticked.picked.get(id) }

  pub fn clear() { (@ticked, @shortfall) = (selection.empty<Version>(), "") }

  pub fn tick(version: Version) {
    if @versions.size == max_ticked {
      @shortfall = "No more than {max_ticked} can be ticked."
    } else {
      set([version], true)
    }
  }

  pub fn untick(versions: [Version]) { set(versions, false) }

  // One that's ticked already keeps its version, so that this accepts no change unseen.
  pub fn tick_only(matching: [Version]) {
    first = matching[..min(matching.size, max_ticked)].map(it => version_of(it.id) else copy it)
    clear()
    set(first, true)
    if matching.size > max_ticked {
      @shortfall = "Those are the first {max_ticked} of the {matching.size} that match."
    }
  }

  fn set(versions: [Version], is_ticked: Bool) {
    @ticked.set(versions.map(version => (copy version.id, copy version)), is_ticked)
    @shortfall = ""
  }
}

pub view TickBox(ticks: ticking, listed: Listed) {
  <input
    type="checkbox"
    aria-label="Tick {listed.purpose}"
    checked={ticks.version_of(listed.version.id) is not none}
    on.change={if checked { ticks.tick(listed.version) } else { ticks.untick([listed.version]) }}
  />
}
