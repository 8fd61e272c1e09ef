// A form of two text boxes, for tests that place their own events on it.
import ./cue { Cue, Field, Start, Update, Wording }
import ./rules { Rules, Speed }
import ./scenario { Scenario }

pub const area = 1
pub const number = 2

pub fn phone_form(cues: List<Cue>, speeds: List<Speed>, rules: Rules = Rules {}) -> Scenario {
  fields: List<Field> = [Field { id: area, label: "Area" }, Field { id: number, label: "Number" }]
  Scenario { title: "Phone", fields, cues, rules, speeds }
}

// A required alert at the start, and then a focus move.
pub fn interrupted_alert(text: Wording, focus_at: Start, speeds: List<Speed>) -> Scenario {
  alert = Cue { id: 1, at: 0, detail: :update(Update { text, is_urgent: true }), is_required: true }
  phone_form([alert, Cue { id: 2, at: focus_at, detail: :focus(area) }], speeds)
}
