// The whole of a designer's work, which is what's saved and what Undo brings back.
import json { Json }
import ./cue { Cue, Detail, Field, Start, Typing, Update, Wording }
import ./message { Track }
import ./rules { Rules, Speed }

// These keep the timeline readable, and bound the work that each edit repeats.
pub const max_cues = 60
pub const max_fields = 8

pub data Scenario is Json {
  title: Wording,
  fields: List<Field>,
  cues: List<Cue>,
  rules: Rules,
  speeds: List<Speed>,
}
  where 1 <= fields.size <= max_fields
    and cues.size <= max_cues
    and not speeds.is_empty()
    and fields.all(field => fields.count(other => other.id == field.id) == 1)
    and cues.all(cue => cues.count(other => other.id == cue.id) == 1 and is_usable(cue, fields))

// Typing can't be required, since it's many messages or, with no echo, none at all.
fn is_usable(cue: Cue, fields: [Field]) -> Bool {
  if cue.is_required and cue.track() == :typing { return false }
  id = cue.field() else return true
  fields.any(field => field.id == id)
}

pub fn Scenario.cue(self, id: Int) -> Cue? { @cues.first_where(cue => cue.id == id) }

pub fn Scenario.field(self, id: Int) -> Field {
  @fields.first_where(field => field.id == id) else panic("a cue's field is always in the form")
}

fn unused_id(used: [Int]) -> Int {
  var id = 1
  while used.has(id) { id += 1 }
  id
}

// What a cue starts as when it's added to a track.
pub fn Scenario.new_detail(self, track: Track) -> Detail {
  match track {
    :focus => :focus(@fields[0].id)
    :typing => :typing(Typing { keys: "Ada" })
    :notice => :update(Update { text: "Your answers have been saved" })
    :alert => :update(Update { text: "There is a problem", is_urgent: true })
  }
}

// Returns the new cue's id, or none if the timeline is full.
// allow(slow-guard): The lists are short.
pub fn Scenario.add_cue(edit self, at: Start, detail: Detail) -> Int? {
  if @cues.size == max_cues { return none }
  id = unused_id(@cues.map(cue => cue.id))
  @cues.push(Cue { id, at, detail })
  id
}

// Replaces the cue that has the same id.
// allow(slow-guard): The lists are short.
pub fn Scenario.put_cue(edit self, changed: Cue) {
  claim @cues == (old @cues).map(cue => if cue.id == changed.id { changed } else { cue })
  claim @title == old @title
    and @fields == old @fields
    and @rules == old @rules
    and @speeds == old @speeds

  index = @cues.find_where(cue => cue.id == changed.id) else return
  @cues[index] = changed
}

// allow(slow-guard): The lists are short.
pub fn Scenario.remove_cue(edit self, id: Int) { @cues.retain(cue => cue.id != id) }

// allow(slow-guard): The lists are short.
pub fn Scenario.add_field(edit self) {
  if @fields.size == max_fields { return }
  id = unused_id(@fields.map(field => field.id))
  @fields.push(Field { id, label: "Field {id}" })
}

// allow(slow-guard): The lists are short.
pub fn Scenario.put_field(edit self, changed: Field) {
  index = @fields.find_where(field => field.id == changed.id) else return
  @fields[index] = changed
}

// The field's focus moves go with it, and its updates move to the foot of the form. The last field
// can't be removed.
pub fn Scenario.remove_field(edit self, id: Int) {
  if @fields.size == 1 { return }
  var cues = @cues.filter(cue => cue.detail != :focus(id))
  for edit cue in cues {
    if cue.detail is :update(update) and update.field == id {
      cue.detail = :update(update.shown_under(none))
    }
  }

  self = Scenario { ..self, cues, fields: @fields.filter(field => field.id != id) }
}

// The last speed can't be turned off, or there would be no run to judge a message by.
pub fn Scenario.choose_speed(edit self, speed: Speed, is_chosen: Bool) {
  speeds = Speed.all.filter(other => if other == speed { is_chosen } else { @speeds.has(other) })
  if not speeds.is_empty() { @speeds = speeds }
}
