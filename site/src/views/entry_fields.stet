// Fields that change the scenario as they're typed in. Text that isn't acceptable stays in the
// field, with a hint, and the value goes back to what it was before the typing began. Otherwise
// a refused "500" would leave behind the "50" that was typed on the way. Words that grow too long
// are different: the last that fitted are kept, since they may have taken a while to write.
import ../cue { Wording, latest_start }
import ../outcome { seconds }
import ../state/work

pub view EntryField(
  label: Str,
  text: Str,
  hint: Str,
  accepts: fn(Str) -> Bool,
  on.enter: Text,
  is_number: Bool = false,
  ...input,
) {
  var draft: Text? = none
  var original = ""
  live is_refused = @draft is some(typed) and not accepts(typed)

  <div>
    <label>
      {label}
      <input
        ...
        autocomplete="off"
        aria-invalid={@is_refused}
        value={@draft else Text(text)}
        on.input={
          if @draft is none { @original = text }
          @draft = value
          if accepts(value) {
            on.enter(value)
          } else if is_number or value.is_blank() {
            on.enter(@original)
          }
        }
        on.blur={
          @draft = none
          work.end_burst()
        }
      />
    </label>
    if @is_refused { <small class="danger" role="alert">{hint}</small> }
  </div>
}

pub view WordingField(label: Str, text: Str, on.enter: Wording, id: HtmlName? = none) {
  <EntryField
    id={id}
    label={label}
    text={text}
    hint="This needs a word at least, and a few sentences at most. Any more isn’t kept."
    accepts={typed => Wording.of(typed) is not none}
    on.enter={if Wording.of(value) is some(wording) { on.enter(wording) }}
  />
}

pub view SecondsField(label: Str, time: Int, least: Int, on.enter: Int) {
  <EntryField
    label={label}
    inputmode="decimal"
    is_number={true}
    text={seconds(time).replace(" s", "")}
    hint="Enter a number from {seconds(least)} to {seconds(latest_start)}."
    accepts={typed => read_seconds(typed, least) is not none}
    on.enter={if read_seconds(value, least) is some(entered) { on.enter(entered) }}
  />
}

fn read_seconds(text: Str, least: Int) -> Int? {
  number = try text.trim().replace(",", ".").to_float()
  time = try (number * 1000.0).round().to_int()
  if least <= time <= latest_start { time } else { none }
}

expect read_seconds(" 6,35", 0) == 6350
expect read_seconds(each("", "soon", "-1", "0.05", "120.1", "1e999"), 100) is none
