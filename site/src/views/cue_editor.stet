// The settings of the selected cue.
import icons { Icon }
import ../account
import ../cue { Cue, Detail, Keys, Occasion, Pace, Start, Stay, Typing, Update, shortest_stay }
import ../state/selection
import ../state/work
import ../undo_steps { Burst }
import ./entry_fields { EntryField, SecondsField, WordingField }
import ./symbols { StatusLabel, TrackIcon }

const usual_stay = 3000

fn put(changed: Cue, burst: Burst? = none) { work.change(it => it.put_cue(changed), burst: burst) }

fn put_detail(cue: Cue, detail: Detail, burst: Burst? = none) {
  put(Cue { ..cue, detail }, burst: burst)
}

pub view CueEditor(cue: Cue) {
  <div class="row heading track-{cue.track().name}">
    <TrackIcon track={cue.track()}/>
    <h2>{cue.track().noun}</h2>
    <button class="ghost small end" on.click={selection.remove()}>
      <Icon name={icons.trash}/>"Delete"
    </button>
  </div>
  match cue.detail {
    :focus(field) => <FocusFields cue={cue} field={field}/>
    :typing(typing) => <TypingFields cue={cue} typing={typing}/>
    :update(update) => <UpdateFields cue={cue} update={update}/>
  }
  <SecondsField
    label="Happens at, in seconds"
    time={cue.at}
    least={0}
    on.enter={put(Cue { ..cue, at: Start(value) }, burst: :in_box("time"))}
  />
  if cue.detail is :update(update) { <StayFields cue={cue} update={update}/> }
  if cue.track() != :typing {
    <label>
      <input
        type="checkbox"
        checked={cue.is_required}
        on.change={put(Cue { ..cue, is_required: checked })}
      />
      "Required: it must be heard in full"
    </label>
    <Endings cue={cue}/>
  }
}

view FocusFields(cue: Cue, field: Int) {
  <label>
    "Moves to"
    <select id="cue-subject" value={field} on.change={put_detail(cue, :focus(value))}>
      for choice in work.scenario.fields { <option value="{choice.id}">{choice.label}</option> }
    </select>
  </label>
}

view TypingFields(cue: Cue, typing: Typing) {
  <EntryField
    id="cue-subject"
    label="Keys"
    current={typing.keys}
    text={typing.keys}
    parse={typed => Keys.of(typed)}
    complaint="This needs a key at least, and a few words at most. Any more isn’t kept."
    fallback={:keep_last}
    on.enter={put_detail(cue, :typing(Typing { ..typing, keys: value }), burst: :in_box("keys"))}
  />
  <p class="hint">"Each key goes to whichever text box has the focus."</p>
  <label>
    "Pace"
    <select
      value={typing.pace}
      on.change={put_detail(cue, :typing(Typing { ..typing, pace: value }))}
    >
      for choice in Pace.all { <option value={choice.name}>{choice.label}</option> }
    </select>
  </label>
}

view UpdateFields(cue: Cue, update: Update) {
  <WordingField
    id="cue-subject"
    label="Words"
    wording={update.text}
    on.enter={put_detail(cue, :update(Update { ..update, text: value }), burst: :in_box("words"))}
  />
  <div class="pair">
    <label>
      "Urgency"
      <select
        value={update.track()}
        on.change={put_detail(cue, :update(Update { ..update, is_urgent: value == :alert }))}
      >
        <option value="notice">"Routine"</option>
        <option value="alert">"Urgent"</option>
      </select>
    </label>
    <label>
      "Shown under"
      <select value={update.field} on.change={put_detail(cue, :update(update.shown_under(value)))}>
        <option value="">"The form"</option>
        for choice in work.scenario.fields { <option value="{choice.id}">{choice.label}</option> }
      </select>
    </label>
  </div>
  if update.field is not none {
    <label>
      "Read"
      <select
        value={update.occasion}
        on.change={put_detail(cue, :update(Update { ..update, occasion: value }))}
      >
        for choice in Occasion.all { <option value={choice.name}>{choice.label}</option> }
      </select>
    </label>
  }
}

view StayFields(cue: Cue, update: Update) {
  fn set_stay(stay: Stay?, burst: Burst? = none) {
    put_detail(cue, :update(Update { ..update, stay }), burst: burst)
  }

  <label>
    <input
      type="checkbox"
      checked={update.stay is not none}
      on.change={set_stay(if checked { usual_stay } else { none })}
    />
    "It leaves the page, and is then stale"
  </label>
  if update.stay is some(stay) {
    <SecondsField
      label="On the page for, in seconds"
      time={stay}
      least={shortest_stay}
      on.enter={set_stay(Stay(value), burst: :in_box("stay"))}
    />
  }
}

view Endings(cue: Cue) {
  <dl class="endings">
    for run in work.results.runs {
      told = account.account_of(work.results, cue, run)
      <dt>"{run.speed.words_a_minute} wpm"</dt>
      <dd>
        for position, ending in told.endings key position {
          if ending.focus_move is some(move) { <p class="hint">"With {move}:"</p> }
          <StatusLabel status={ending.outcome.status} text={ending.outcome.headline}/>
          <p class="hint">{ending.outcome.reason}</p>
        }
        if told.remark is some(remark) { <p class="hint">{remark}</p> }
      </dd>
    }
  </dl>
}
