// Boxes that change the scenario as they're typed in. Text that's refused stays in the box, with a
// complaint under it.
import ../cue { Wording, latest_start }
import ../state/work
import ../time_text { read_seconds, seconds, write_seconds }

// What becomes of the value when text is refused. Blank text that's refused always goes back.
pub type Fallback =
  // It goes back to what it was before the typing began. Otherwise a refused "500" would leave
  // behind the "50" that was typed on the way.
  | go_back
  // The last that fitted is kept, since long words may have taken a while to write.
  | keep_last

// What's in a box, the value before the typing began, and the value that the typing has left.
data Draft<T> { typed: Text, is_refused: Bool, original: T, kept: T }

// `text` is how the `current` value is written. `parse` gives none for text that's refused.
pub view EntryField<T: Copy + Equal + Owned>(
  label: Str,
  current: T,
  text: Str,
  parse: fn(Str) -> T?,
  complaint: Str,
  fallback: Fallback,
  on.enter: T,
  ...input,
) {
  var draft: Draft<T>? = none
  live is_refused = @draft is some(draft) and draft.is_refused

  // A drag by touch, or another tab, can change the value while the box keeps the focus.
  task drop_outdated_draft {
    restart on current

    if @draft is some(draft) and draft.kept != current { @draft = none }
  }

  fn enter(typed: Text) {
    original = if @draft is some(draft) { draft.original } else { current }
    if parse(typed) is some(kept) {
      @draft = Draft { typed, is_refused: false, original, kept }
      on.enter(kept)
    } else if fallback == :go_back or typed.is_blank() {
      @draft = Draft { typed, is_refused: true, original, kept: original }
      on.enter(original)
    } else {
      @draft = Draft { typed, is_refused: true, original, kept: current }
    }
  }

  <div>
    <label>
      {label}
      <input
        ...
        autocomplete="off"
        aria-invalid={@is_refused}
        value={@draft?.typed else Text(text)}
        on.input={enter(value)}
        on.blur={
          @draft = none
          work.end_burst()
        }
      />
    </label>
    if @is_refused { <small class="danger" role="alert">{complaint}</small> }
  </div>
}

pub view WordingField(label: Str, wording: Wording, on.enter: Wording, id: HtmlName? = none) {
  <EntryField
    id={id}
    label={label}
    current={wording}
    text={wording}
    parse={typed => Wording.of(typed)}
    complaint="This needs a word at least, and a few sentences at most. Any more isn’t kept."
    fallback={:keep_last}
    on.enter={on.enter(value)}
  />
}

pub view SecondsField(label: Str, time: Int, least: Int, on.enter: Int) {
  <EntryField
    label={label}
    inputmode="decimal"
    current={time}
    text={write_seconds(time)}
    parse={typed => read_seconds(typed, least, latest_start)}
    complaint="Enter a number from {seconds(least)} to {seconds(latest_start)}."
    fallback={:go_back}
    on.enter={on.enter(value)}
  />
}
