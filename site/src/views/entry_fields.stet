// Fields that change the scenario as they're typed in. Text that isn't acceptable stays in the
// field, with a hint, and the value goes back to what it was before the typing began. Otherwise
// a refused "500" would leave behind the "50" that was typed on the way. Words that grow too long
// are different: the last that fitted are kept, since they may have taken a while to write.
import ../cue { Wording, latest_start }
import ../outcome { seconds }
import ../state/work

// What's in a field, the value before the typing began, and the value that the typing has left.
data Draft { typed: Text, original: Text, kept: Text }

// `kept_as` gives what `text` will be once this is entered, or none if it isn't acceptable.
pub view EntryField(
  label: Str,
  text: Str,
  hint: Str,
  kept_as: fn(Str) -> Text?,
  on.enter: Text,
  is_number: Bool = false,
  ...input,
) {
  var draft: Draft? = none
  live is_refused = @draft is some(draft) and kept_as(draft.typed) is none

  // A drag by touch, or another tab, can change the value while the field keeps the focus.
  task drop_outdated_draft {
    restart on text

    if @draft?.kept != text { @draft = none }
  }

  fn enter(typed: Text) {
    original = @draft?.original else Text(text)
    if kept_as(typed) is some(kept) {
      @draft = Draft { typed, original, kept }
      on.enter(typed)
    } else if is_number or typed.is_blank() {
      @draft = Draft { typed, original, kept: original }
      on.enter(original)
    } else {
      @draft = Draft { typed, original, kept: text }
    }
  }

  <div>
    <label>
      {label}
      <input
        ...
        autocomplete="off"
        aria-invalid={@is_refused}
        value={@draft?.typed else Text(text)}
        on.input={enter(value)}
        on.blur={
          @draft = none
          work.end_burst()
        }
      />
    </label>
    if @is_refused { <small class="danger" role="alert">{hint}</small> }
  </div>
}

pub view WordingField(label: Str, text: Str, on.enter: Wording, id: HtmlName? = none) {
  <EntryField
    id={id}
    label={label}
    text={text}
    hint="This needs a word at least, and a few sentences at most. Any more isn’t kept."
    kept_as={typed => Wording.of(typed)}
    on.enter={if Wording.of(value) is some(wording) { on.enter(wording) }}
  />
}

pub view SecondsField(label: Str, time: Int, least: Int, on.enter: Int) {
  <EntryField
    label={label}
    inputmode="decimal"
    is_number={true}
    text={write_seconds(time)}
    hint="Enter a number from {seconds(least)} to {seconds(latest_start)}."
    kept_as={typed => read_seconds(typed, least).map(write_seconds)}
    on.enter={if read_seconds(value, least) is some(entered) { on.enter(entered) }}
  />
}

fn write_seconds(time: Int) -> Text { seconds(time).replace(" s", "") }

fn read_seconds(text: Str, least: Int) -> Int? {
  number = try text.trim().replace(",", ".").to_float()
  time = try (number * 1000.0).round().to_int()
  if least <= time <= latest_start { time } else { none }
}

expect read_seconds(" 6,35", 0) == 6350
expect read_seconds(each("", "soon", "-1", "0.05", "120.1", "1e999"), 100) is none
