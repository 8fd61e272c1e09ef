// A form that asks for a postcode and a town, for tests of hints and tied updates.
import ./cue { Cue, Field, Occasion, Start, Stay, Typing, Update, Wording }
import ./rules { Rules, Speed }
import ./scenario { Scenario }

pub const postcode = 1
pub const town = 2

pub fn address_form(
  cues: List<Cue>,
  hint: Wording? = none,
  speeds: List<Speed> = [:slow],
  rules: Rules = Rules {},
) -> Scenario {
  fields: List<Field> = [
    Field { id: postcode, label: "Postcode", hint },
    Field { id: town, label: "Town" },
  ]
  Scenario { title: "Address", fields, cues, rules, speeds }
}

// Each of these events has its time for an id.
pub fn focus(field: Int, at: Start) -> Cue { Cue { id: at, at, detail: :focus(field) } }

pub fn key_press(at: Start) -> Cue { Cue { id: at, at, detail: :typing(Typing { keys: "N" }) } }

pub fn session_alert(at: Start) -> Cue {
  update = Update { text: "Your session ends in five minutes", is_urgent: true }
  Cue { id: at, at, detail: :update(update) }
}

// These two are required notices under Postcode.
pub const error_id = 1
pub const advice_id = 2

pub fn postcode_error(occasion: Occasion, at: Start = 1000, stay: Stay? = none) -> Cue {
  update = Update { text: "Enter your full postcode", field: postcode, stay, occasion }
  Cue { id: error_id, at, detail: :update(update), is_required: true }
}

pub fn postcode_advice(occasion: Occasion, at: Start = 1500) -> Cue {
  update = Update { text: "Use capital letters", field: postcode, occasion }
  Cue { id: advice_id, at, detail: :update(update), is_required: true }
}

// The error is cut off at a slow speed by a move to Town, and the focus comes back at 5 s.
pub fn leave_and_return(occasion: Occasion) -> List<Cue> {
  [postcode_error(occasion), focus(town, 2000), focus(postcode, 5000)]
}
