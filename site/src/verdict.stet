// Shows how a proposal stands, and what intercepts it.
import icons { Icon }
import ../../share/keys { Combination }
import ../../src/reach { Conflict, Standing, Verdict }
import ./entry_labels { Owner }
import ./key_caps { KeyCaps }

pub table label_of(standing: Standing) -> Str {
  :intercepted => "Intercepted"
  :clear       => "Clear"
  :contested   => "Contested"
  :unreachable => "Unreachable"
  :blocked     => "Blocked in places"
  :in_effect   => "In effect"
  :declined    => "Declined"
  :withdrawn   => "Withdrawn"
}

table meaning_of(standing: Standing) -> Str {
  :intercepted => "This is approved, but people who use these tools can't reach it."
  :clear       => "Nothing in the register clashes with these keys."
  :contested   => "Another proposal wants these keys. The first to be approved gets them."
  :unreachable => "Something else takes these keys throughout this context, so it can't be approved."
  :blocked     => "Something else takes these keys in a context inside this one, so it can't be approved."
  :in_effect   => "This is approved, and nothing intercepts it."
  :declined    => "An engineer turned this down. Its author can revise it and ask again."
  :withdrawn   => "Its author took this back, and can undo that or revise it to ask again."
}

table tone_of(standing: Standing) -> Literal {
  :intercepted or :unreachable or :blocked => "danger"
  :contested                               => "warning"
  :clear                                   => "success"
  :in_effect                               => "primary"
  :declined or :withdrawn                  => "closed"
}

// Each standing has its own shape, so that color is never the only sign.
view StandingIcon(standing: Standing) {
  match standing {
    :intercepted => <Icon name={icons.triangle_alert}/>
    :clear => <Icon name={icons.circle_check}/>
    :contested => <Icon name={icons.split}/>
    :unreachable => <Icon name={icons.ban}/>
    :blocked => <Icon name={icons.circle_minus}/>
    :in_effect => <Icon name={icons.keyboard}/>
    :declined => <Icon name={icons.x}/>
    :withdrawn => <Icon name={icons.undo_2}/>
  }
}

pub view StandingBadge(standing: Standing) {
  <span class="badge {tone_of(standing)}">
    <StandingIcon standing={standing}/>{label_of(standing)}
  </span>
}

pub view VerdictBanner(standing: Standing) {
  <div class="verdict {tone_of(standing)}" role="status">
    <StandingIcon standing={standing}/>
    <div><strong>{label_of(standing)}</strong><p>{meaning_of(standing)}</p></div>
  </div>
}

// `steps` are the keys that were judged.
pub view Conflicts(verdict: Verdict, steps: [Combination]) {
  for conflict in verdict.conflicts key conflict.other.id {
    <ConflictDiagram conflict={conflict} steps={steps}/>
  }
  if verdict.conflict_count > verdict.conflicts.size {
    <p class="muted">"It clashes with {verdict.conflict_count - verdict.conflicts.size} more."</p>
  }
}

// Shows the two sequences, and marks the combinations that they share.
view ConflictDiagram(conflict: Conflict, steps: [Combination]) {
  other = conflict.other
  shared = min(steps.size - conflict.step, other.binding.keys.size)

  <figure class="conflict" class.competing={conflict.effect is :competes}>
    <dl>
      <dt>"This proposal"</dt>
      <dd><KeyCaps steps={steps} marked={shared} marked_from={conflict.step}/></dd>
      <dt>
        if other.holder is :tool {
          <Owner entry={other}/>
        } else {
          <a href="/proposals/{other.id}">{other.purpose}</a>
        }
      </dt>
      <dd><KeyCaps steps={other.binding.keys} marked={shared}/></dd>
    </dl>
    <figcaption>{conflict.explanation}</figcaption>
  </figure>
}
