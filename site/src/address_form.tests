// A form that asks for a postcode and a town, for tests of hints and tied updates.
import ./cue { Cue, Field, Start, Wording }
import ./rules { Rules, Speed }
import ./scenario { Scenario }

pub const postcode = 1
pub const town = 2

pub fn address_form(
  cues: List<Cue>,
  hint: Wording? = none,
  speeds: List<Speed> = [:slow],
  rules: Rules = Rules {},
) -> Scenario {
  fields: List<Field> = [
    Field { id: postcode, label: "Postcode", hint }, Field { id: town, label: "Town" },
  ]
  Scenario { title: "Address", fields, cues, rules, speeds }
}

// Each of these events has its time for an id.
pub fn focus(field: Int, at: Start) -> Cue { Cue { id: at, at, detail: :focus(field) } }
