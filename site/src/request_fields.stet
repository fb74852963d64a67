// The fields of a proposal's form, and the check that follows them as they're typed.
import calls
import editing { Draft }
import text_search
import widgets/combobox
import ../../share/keys { spell }
import ../../src/advice { Judged }
import ../../src/contexts { ListedContext }
import ../../src/proposing { Request }
import ../../src/rows { Name, Note }
import ./context_tree { Trail, options_for, trail_to }
import ./key_caps { KeyCaps }
import ./keys_field { KeysField }
import ./layout { Field }
import ./verdict { Conflicts, VerdictBanner }

pub view RequestFields(edit request: Draft<Request>, all: [ListedContext], teams: [Text]) {
  <Field
    label="What it does"
    value={edit @request.purpose}
    placeholder="Such as Insert a link"
    required
  />
  <ContextField label="Context" context_id={edit @request.context_id} all={all}/>
  <KeysField written={edit @request.keys}/>
  <TeamField team={edit @request.team} teams={teams}/>
  <NoteField note={edit @request.note}/>
}

pub view NoteField(edit note: Draft<Note>) {
  <div>
    <label>
      "Note for the engineers (optional)" <textarea rows="3" value={edit @note}></textarea>
    </label>
  </div>
}

fn chosen_id(context_id: Draft<Text?>) -> Text { context_id.value() else "" }

pub view ContextField(label: Str, edit context_id: Draft<Text?>, all: [ListedContext]) {
  var typed = ""
  live chosen = options_for(all, "").first_where(option => option.value == chosen_id(@context_id))

  <div>
    <label>
      {label}
      <combobox.SelectField
        value={edit @context_id}
        options={options_for(all, @typed)}
        saved={@chosen}
        on.search={@typed = value}
        placeholder="Where it applies"
        required
      />
    </label>
    <small class="muted"><Trail names={trail_to(all, chosen_id(@context_id))}/></small>
  </div>
}

// It suggests the teams that are known, so that each keeps one spelling.
pub view TeamField(edit team: Draft<Name>, teams: [Text]) {
  <div>
    <label>
      "Team"
      <combobox.Combobox
        text={@team.text()}
        options={teams.filter(name => text_search.contains(name, @team.text()))}
        no_options=""
        on.input={editing.enter(edit @team, value)}
        on.pick={editing.enter(edit @team, value)}
        form-part={edit @team}
        required
      >
        view row(name) { {name} }
      </combobox.Combobox>
    </label>
  </div>
}

pub view LiveCheck(edit request: Draft<Request>, own_id: Str) {
  live latest = Server.advice.try_keys(own_id, chosen_id(@request.context_id), @request.keys.text())
  live shown = calls.keep_previous(@latest)

  <aside tabindex="-1" class="stack" class.stale={@shown.is_stale}>
    <h2>"Can it be reached?"</h2>
    if @latest.failure is not none {
      <p class="empty">"The keys can't be checked just now."</p>
    } else if @shown.value is some(trial) {
      match trial {
        :incomplete(reason) => <p class="empty">{reason}</p>
        :judged(judged) => <Findings judged={judged} on.choose={@request.keys.set(value)}/>
      }
    }
  </aside>
}

view Findings(judged: Judged, on.choose: Text) {
  <div class="showcase"><KeyCaps steps={judged.keys}/></div>
  <VerdictBanner standing={judged.verdict.standing}/>
  if not judged.alternatives.is_empty() {
    <div class="row alternatives">
      <span class="muted">"These are free:"</span>
      for other in judged.alternatives key spell(other) {
        <button type="button" aria-label="Use {spell(other)}" on.click={on.choose(spell(other))}>
          <KeyCaps steps={other}/>
        </button>
      }
    </div>
  }
  <Conflicts verdict={judged.verdict} steps={judged.keys}/>
}
