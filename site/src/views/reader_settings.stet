// The reader's queuing rules, and the speeds to run it at.
import ../rules { Echo, Manner, Preset, QueueLimit, Speed }
import ../state/work

pub view ReaderSettings() {
  live chosen = work.scenario.rules

  <div class="segmented" role="group" aria-label="Presets">
    for preset in Preset.all {
      <button
        aria-pressed={@chosen == preset.rules()}
        on.click={work.change(it => it.rules = preset.rules())}
      >
        {preset.label}
      </button>
    }
  </div>
  <MannerField
    label="An urgent alert"
    manner={@chosen.alert}
    on.pick={work.change(it => it.rules.alert = value)}
  />
  <MannerField
    label="A focus move"
    manner={@chosen.focus}
    on.pick={work.change(it => it.rules.focus = value)}
  />
  <MannerField
    label="A key press"
    manner={@chosen.typing}
    on.pick={work.change(it => it.rules.typing = value)}
  />
  <p class="hint">"A routine notice always waits its turn."</p>
  <div class="pair"><EchoField/><QueueLimitField/></div>
  <label>
    <input
      type="checkbox"
      role="switch"
      checked={@chosen.protects_alerts}
      on.change={work.change(it => it.rules.protects_alerts = checked)}
    />
    "Never cut off or clear an alert"
  </label>
  <label>
    <input
      type="checkbox"
      role="switch"
      checked={@chosen.skips_stale}
      on.change={work.change(it => it.rules.skips_stale = checked)}
    />
    "Skip messages that have gone stale"
  </label>
  <label>
    <input
      type="checkbox"
      role="switch"
      checked={@chosen.keeps_latest_notice}
      on.change={work.change(it => it.rules.keeps_latest_notice = checked)}
    />
    "Keep only a field's latest notice"
  </label>
  <Speeds/>
}

view MannerField(label: Str, manner: Manner, on.pick: Manner) {
  <label>
    {label}
    <select value={manner} on.change={on.pick(value)}>
      for choice in Manner.all { <option value={choice.name}>{choice.label}</option> }
    </select>
  </label>
}

view EchoField() {
  <label>
    "Typing echoes"
    <select value={work.scenario.rules.echo} on.change={work.change(it => it.rules.echo = value)}>
      for choice in Echo.all { <option value={choice.name}>{choice.label}</option> }
    </select>
  </label>
}

view QueueLimitField() {
  live limit: Int = work.scenario.rules.queue_limit else 0

  <label>
    "The queue holds"
    <select
      value={@limit}
      on.change={work.change(it => it.rules.queue_limit = QueueLimit.of(value))}
    >
      <option value="0">"Every notice"</option>
      for count in 1..=5 {
        <option value="{count}">{count.with_noun("notice", "notices")}</option>
      }
    </select>
  </label>
}

view Speeds() {
  <fieldset class="speeds">
    <legend>"Speeds to test, in words a minute"</legend>
    for speed in Speed.all {
      <label>
        <input
          type="checkbox"
          checked={work.scenario.speeds.has(speed)}
          disabled={work.scenario.speeds.all(chosen => chosen == speed)}
          on.change={work.change(it => it.choose_speed(speed, checked))}
        />
        <span>"{speed.words_a_minute} " <span class="hint">{speed.listener}</span></span>
      </label>
    }
  </fieldset>
}
