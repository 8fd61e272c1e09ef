// A picture of the form at the playhead. Its controls aren't real, so that they take no focus.
import page
import ../cue { Cue, Field }
import ../form
import ../state/playback
import ../state/work
import ./scrolling
import ./symbols { TrackIcon }

// The cue whose own message is being spoken.
live spoken: Cue? = if playback.now.speaking is some(index) {
  work.scenario.cue(work.results.messages[index].cue)
} else {
  none
}

fn show_field() {
  part = if page.exists("#sheet .is-spoken") { ".is-spoken" } else { ".has-focus" }
  scrolling.keep_part_in_view("sheet", ".mock-field:has({part})", part)
}

// The foot's styles make it scroll from its bottom, where the newest update is.
fn show_foot() {
  update = if page.exists("#foot .is-spoken") { ".is-spoken" } else { ".update:last-child" }
  scrolling.keep_in_view("foot", update, origin: :bottom)
}

pub view FormPreview() {
  live focused = form.focus_at(form.focus_moves(work.scenario), playback.time)
  live at_foot = form.updates_at(work.scenario, none, playback.time).size
  live under_focus = @focused.map(id => form.updates_at(work.scenario, id, playback.time).size)

  // While the playhead is still, an edit or another speed can change what there is to show, and
  // the foot takes room from the fields. Otherwise the form stays where it's scrolled by hand.
  task follow_playhead {
    restart on playback.time, @spoken, @focused, @under_focus, @at_foot

    await next_draw()
    show_field()
    show_foot()
  }

  <section class="panel preview" aria-label="On the screen">
    <h2>"On the screen"</h2>
    <div class="frame">
      <div class="sheet" id="sheet" tabindex="0" role="group" aria-label="The form">
        <h3>{work.scenario.title}</h3>
        for field in work.scenario.fields {
          <MockField field={field} has_focus={@focused == field.id}/>
        }
      </div>
      <div
        class="foot"
        id="foot"
        tabindex="0"
        role="group"
        aria-label="The foot of the form"
        hidden={@at_foot == 0}
      >
        <div><Updates field={none}/></div>
      </div>
    </div>
  </section>
}

view MockField(field: Field, has_focus: Bool) {
  <div class="mock-field">
    if field.control == :text { <strong>{field.label}</strong><Hint field={field}/> }
    <span class="mock-{field.control.name}" class.has-focus={has_focus}>
      if field.control == :text {
        {form.typed_text(work.scenario, field.id, playback.time)}
      } else {
        {field.label}
      }
    </span>
    if has_focus { <span class="sr-only">"has the focus"</span> }
    if field.control != :text { <Hint field={field}/> }
    <Updates field={field.id}/>
  </div>
}

view Hint(field: Field) {
  if field.hint is some(hint) { <p class="hint">{hint}</p> }
}

view Updates(field: Int?) {
  for cue in form.updates_at(work.scenario, field, playback.time) {
    :update(update) = cue.detail else continue
    <p class="update track-{update.track().name}" class.is-spoken={cue.id == @spoken?.id}>
      <TrackIcon track={update.track()}/>{update.text}
    </p>
  }
}
