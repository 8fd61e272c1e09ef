// A picture of the form at the playhead. Its controls aren't real, so that they take no focus.
import ../cue { Field }
import ../form
import ../state/playback
import ../state/work
import ./scrolling
import ./symbols { TrackIcon }

pub view FormPreview() {
  live focused = form.focus_at(form.focus_moves(work.scenario), playback.time)
  live banner_count = form.updates_at(work.scenario, none, playback.time).size

  // Banners take room from the fields.
  task follow_focus {
    restart on @focused, @banner_count

    await next_draw()
    scrolling.keep_in_view("sheet", ".mock-field:has(.has-focus)")
  }

  <section class="panel preview" aria-label="On the screen">
    <h2>"On the screen"</h2>
    <div class="frame">
      <div class="sheet" id="sheet" tabindex="0" role="group" aria-label="The form">
        <h3>{work.scenario.title}</h3>
        for field in work.scenario.fields {
          <MockField field={field} has_focus={@focused == field.id}/>
        }
      </div>
      <div
        class="banners"
        tabindex="0"
        role="group"
        aria-label="The foot of the form"
        hidden={@banner_count == 0}
      >
        <div><Updates field={none}/></div>
      </div>
    </div>
  </section>
}

view MockField(field: Field, has_focus: Bool) {
  <div class="mock-field">
    if field.control == :text { <strong>{field.label}</strong><Hint field={field}/> }
    <span class="mock-{field.control.name}" class.has-focus={has_focus}>
      if field.control == :text {
        {form.typed_text(work.scenario, field.id, playback.time)}
      } else {
        {field.label}
      }
    </span>
    if has_focus { <span class="sr-only">"has the focus"</span> }
    if field.control != :text { <Hint field={field}/> }
    <Updates field={field.id}/>
  </div>
}

view Hint(field: Field) {
  if field.hint is some(hint) { <p class="hint">{hint}</p> }
}

view Updates(field: Int?) {
  for cue in form.updates_at(work.scenario, field, playback.time) {
    :update(update) = cue.detail else continue
    <p class="update track-{update.track().name}">
      <TrackIcon track={update.track()}/>{update.text}
    </p>
  }
}
