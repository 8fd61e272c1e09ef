// Which cue is being edited, and the commands that act on it.
import widgets/toasts
import ../cue { Cue, Start, latest_start }
import ../message { Track }
import ../scenario { max_cues }
import ../undo_steps { Burst }
import ./work

pub table Pane | label: Str {
  reader       | "Screen reader"
  cue          | "Event"
  form         | "Form"
}

pub var pane = Pane.reader
var selected_id: Int? = none
pub live selected: Cue? = work.scenario.cues.first_where(cue => cue.id == @selected_id)

pub fn show(chosen: Pane) { @pane = chosen }

pub fn select(id: Int) {
  work.end_burst()
  @selected_id = id
  @pane = :cue
}

pub fn add(track: Track, time: Int) {
  var added: Int? = none
  work.change(it => added = it.add_cue(Start(time.clamp(0, latest_start)), it.new_detail(track)))
  id = added
    else return toasts.show("The timeline is full. It holds {max_cues} events.", kind: :warning)
  select(id)
  Window.focus("cue-subject")
}

pub fn remove() {
  id = @selected?.id else return
  work.change(it => it.remove_cue(id))
}

pub fn nudge(by: Int, burst: Burst) {
  cue = @selected else return
  work.change(it => it.put_cue(cue.shifted(:whole, by)), burst: burst)
}
