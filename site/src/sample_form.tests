// The way that tests build a scenario, and some events that many of them place.
import ./cue { Cue, Field, Keys, Occasion, Pace, Start, Stay, Typing, Update, Wording }
import ./rules { Rules, Speed }
import ./scenario { Scenario }

pub const street = 1
pub const town = 2

// It has just these events. Unless a test says otherwise, the rules are Typical, and a word takes
// 400 ms.
pub fn scenario_of(
  cues: List<Cue>,
  rules: Rules = Rules {},
  speeds: List<Speed> = [:slow],
  fields: List<Field> = street_and_town(),
) -> Scenario {
  Scenario { title: "Address", fields, cues, rules, speeds }
}

// Two text boxes, of which Street may have a hint.
pub fn street_and_town(hint: Wording? = none) -> List<Field> {
  [Field { id: street, label: "Street", hint }, Field { id: town, label: "Town" }]
}

// Each of these three has its time for an id.
pub fn focus(field: Int, at: Start) -> Cue { Cue { id: at, at, detail: :focus(field) } }

pub fn typed(at: Start, keys: Keys, pace: Pace = :quick) -> Cue {
  Cue { id: at, at, detail: :typing(Typing { keys, pace }) }
}

pub fn notice(
  at: Start,
  text: Wording,
  field: Int? = none,
  stay: Stay? = none,
  occasion: Occasion = :on_appearing,
) -> Cue {
  Cue { id: at, at, detail: :update(Update { text, field, stay, occasion }) }
}

pub fn urgent(cue: Cue) -> Cue {
  :update(update) = cue.detail else panic("only an update can be urgent")
  Cue { ..cue, detail: :update(Update { ..update, is_urgent: true }) }
}

pub fn required(cue: Cue) -> Cue { Cue { ..cue, is_required: true } }

// An event that shares its instant with another needs an id of its own.
pub fn with_id(id: Int, cue: Cue) -> Cue { Cue { ..cue, id } }

// This keeps the reader busy until 2 s.
pub const answers_saved = notice(0, "Your answers have been saved")

// Three counts of streets, which take 1.2 s each.
pub fn nine(
  at: Start = 500,
  field: Int? = street,
  stay: Stay? = none,
  occasion: Occasion = :on_appearing,
) -> Cue {
  notice(at, "Nine streets match", field: field, stay: stay, occasion: occasion)
}

pub fn four(at: Start = 1000, field: Int? = street, occasion: Occasion = :on_appearing) -> Cue {
  notice(at, "Four streets match", field: field, occasion: occasion)
}

pub fn one() -> Cue { notice(1500, "One street matches", field: street) }

// Two required notices under Street, of four words and of three.
pub const error_id = 1
pub const advice_id = 2

pub fn street_error(occasion: Occasion, at: Start = 1000, stay: Stay? = none) -> Cue {
  error = notice(at, "Enter your full address", field: street, stay: stay, occasion: occasion)
  with_id(error_id, required(error))
}

pub fn street_advice(occasion: Occasion, at: Start = 1500) -> Cue {
  with_id(advice_id, required(notice(at, "Use capital letters", field: street, occasion: occasion)))
}

pub fn session_alert(at: Start) -> Cue { urgent(notice(at, "Your session ends in five minutes")) }

// The error is cut off at a slow speed by a move to Town, and the focus comes back at 5 s.
pub fn leave_and_return(occasion: Occasion) -> List<Cue> {
  [street_error(occasion), focus(town, 2000), focus(street, 5000)]
}

// A required alert at the start, and then a focus move.
pub fn interrupted_alert(text: Wording, focus_at: Start) -> List<Cue> {
  [required(urgent(notice(0, text))), focus(street, focus_at)]
}
