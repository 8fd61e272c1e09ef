// Dragging a cue, or the end of its stay on the page. Nothing is saved until it's let go.
import page
import ../cue { Cue, Grip }
import ../layout
import ./selection
import ./work

// A hand that shakes by fewer pixels than this during a click doesn't move the cue.
const slack = 4.0

data Hold { cue: Cue, grip: Grip, pointer: Int, start_x: F64 }

var hold: Hold? = none

pub fn begin(cue: Cue, grip: Grip, pointer: PointerEvent) {
  if pointer.button != 0 { return }
  cancel()
  selection.select(cue.id)
  @hold = Hold { cue, grip, pointer: pointer.id, start_x: pointer.client_x }
}

pub fn move_to(pointer: PointerEvent) {
  held = @hold else return
  distance = pointer.client_x - held.start_x
  if pointer.id != held.pointer or (work.trial is none and distance.abs() < slack) { return }
  ruler = page.rect("#ruler") else return
  work.try_out(held.cue.shifted(held.grip, layout.time_across(distance, ruler.width, work.span)))
}

pub fn finish(pointer: PointerEvent) {
  if @hold?.pointer != pointer.id { return }
  if work.trial is some(moved) { work.change(it => it.put_cue(moved)) }
  cancel()
}

pub fn cancel() {
  @hold = none
  work.try_out(none)
}

// Undo, a key or another tab may change the scenario during a drag, which outdates the held cue.
task let_go_on_change {
  restart on work.settled

  cancel()
}
