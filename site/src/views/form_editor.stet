// The form's title and its fields.
import icons { Icon }
import ../cue { Control, Field, Wording }
import ../scenario { max_fields }
import ../state/work
import ./entry_fields { EntryField, WordingField }

pub view FormEditor() {
  <WordingField
    label="Title"
    wording={work.scenario.title}
    on.enter={work.change(it => it.title = value, burst: :in_box("title"))}
  />
  for index, field in work.scenario.fields { <FieldEditor field={field} number={index + 1}/> }
  <button
    disabled={work.scenario.fields.size == max_fields}
    on.click={work.change(it => it.add_field())}
  >
    <Icon name={icons.plus}/>"Add a field"
  </button>
  <p class="hint">
    "A form has from 1 to {max_fields} fields. Removing one also removes the focus moves to it."
  </p>
}

// Blank text is accepted, and means that the field has no hint.
fn read_hint(typed: Str) -> Wording?? {
  if typed.is_blank() { some(none) } else { some(try Wording.of(typed)) }
}

view FieldEditor(field: Field, number: Int) {
  <div class="field-editor">
    <WordingField
      label="Label {number}"
      wording={field.label}
      on.enter={work.change(
        it => it.put_field(Field { ..field, label: value }),
        burst: :in_box("label {field.id}"),
      )}
    />
    <label>
      "Kind"
      <select
        aria-label="Kind of {field.label}"
        value={field.control}
        on.change={work.change(it => it.put_field(Field { ..field, control: value }))}
      >
        for choice in Control.all { <option value={choice.name}>{choice.label}</option> }
      </select>
    </label>
    // The next row moves under the pointer, so a double click would remove two fields.
    <button
      class="ghost icon"
      aria-label="Remove {field.label}"
      disabled={work.scenario.fields.size == 1}
      on.click={if event.click_count < 2 { work.change(it => it.remove_field(field.id)) }}
    >
      <Icon name={icons.trash}/>
    </button>
    <EntryField
      label="Hint {number}"
      current={field.hint}
      text={field.hint else ""}
      placeholder="None"
      parse={typed => read_hint(typed)}
      complaint="This takes a few sentences at most. Any more isn’t kept."
      fallback={:keep_last}
      on.enter={work.change(
        it => it.put_field(Field { ..field, hint: value }),
        burst: :in_box("hint {field.id}"),
      )}
    />
  </div>
}
