// A form that counts matching streets, for tests of keeping only a field's latest notice.
import ./cue { Cue, Field, Keys, Occasion, Start, Typing, Update, Wording }
import ./rules { Preset, Rules }
import ./scenario { Scenario }

pub const street = 1
pub const town = 2

// It has only these events, and `hint` is Street's.
pub fn bare_street_form(
  cues: List<Cue>,
  hint: Wording? = none,
  rules: Rules = Preset.typical.rules(),
) -> Scenario {
  fields: List<Field> = [
    Field { id: street, label: "Street", hint },
    Field { id: town, label: "Town" },
  ]
  Scenario { title: "Streets", fields, cues, rules, speeds: [:slow] }
}

// The switch is on, and a notice at the foot of the form keeps the reader busy until 2 s.
pub fn street_form(cues: List<Cue>, rules: Rules = Preset.typical.rules()) -> Scenario {
  bare_street_form([notice(0, "Your answers have been saved", none)] + cues, rules: Rules {
    ..rules,
    keeps_latest_notice: true,
  })
}

// Each of these events has its time for an id.
pub fn notice(at: Start, text: Wording, field: Int?, occasion: Occasion = :on_appearing) -> Cue {
  Cue { id: at, at, detail: :update(Update { text, field, occasion }) }
}

pub fn nine(field: Int? = street, occasion: Occasion = :on_appearing) -> Cue {
  notice(500, "Nine streets match", field, occasion: occasion)
}

pub fn required_nine(at: Start, field: Int? = street) -> Cue {
  Cue { ..notice(at, "Nine streets match", field), is_required: true }
}

pub fn four(at: Start = 1000, field: Int? = street, occasion: Occasion = :on_appearing) -> Cue {
  notice(at, "Four streets match", field, occasion: occasion)
}

pub fn one() -> Cue { notice(1500, "One street matches", street) }

pub fn typed(at: Start, keys: Keys) -> Cue {
  Cue { id: at, at, detail: :typing(Typing { keys, pace: :quick }) }
}

pub fn urgent(cue: Cue) -> Cue {
  :update(update) = cue.detail else panic("only an update can be urgent")
  Cue { ..cue, detail: :update(Update { ..update, is_urgent: true }) }
}
