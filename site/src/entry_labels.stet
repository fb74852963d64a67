// The words for who has some keys, and what they do.
import icons { Icon }
import ../../src/in_effect { ActiveKeys }
import ../../src/reach { Entry }

pub view Owner(entry: Entry) {
  if entry.holder is :tool {
    <span class="tool-name"><Icon name={icons.accessibility}/>{entry.owner}</span>
  } else {
    <span>{entry.owner}</span>
  }
}

pub view Purpose(active: ActiveKeys) {
  <span>
    {active.entry.purpose}
    if not active.intercepted_by.is_empty() {
      " "
      <span class="badge danger">
        <Icon name={icons.triangle_alert}/>"Intercepted by {active.intercepted_by.join(" and ")}"
      </span>
    }
  </span>
}
