// Scenarios to start from. Each of the first three has a different fault to find, and the fourth
// passes only because its error is tied to its field.
import ./cue { Cue, Detail, Field, Stay, Typing, Update, Wording }
import ./rules { Rules }
import ./scenario { Scenario }

pub table Example | title: Str {
  timeout         | "A timeout talks over an error"
  typing          | "Typing straight past an error"
  search          | "A search box that won't stop talking"
  tied            | "An error that's read again with its field"
  blank           | "An empty timeline"
}

pub fn Example.scenario(self) -> Scenario {
  match self {
    :timeout => housing_form()
    :typing => passport_form()
    :search => polling_form()
    :tied => delivery_form()
    :blank => blank_form()
  }
}

fn notice(text: Wording, field: Int? = none, stay: Stay? = none) -> Detail {
  :update(Update { text, field, stay })
}

fn alert(text: Wording, field: Int? = none, stay: Stay? = none) -> Detail {
  :update(Update { text, is_urgent: true, field, stay })
}

fn housing_form() -> Scenario {
  error = notice("There is a problem. Enter your full postcode", field: 1)
  Scenario {
    title: "Apply for housing support",
    fields: [
      Field { id: 1, label: "Postcode" },
      Field { id: 2, label: "Continue", control: :button },
    ],
    cues: [
      Cue { id: 1, at: 0, detail: :focus(1) },
      Cue { id: 2, at: 1500, detail: :typing(Typing { keys: "N19", pace: :slow }) },
      Cue { id: 3, at: 3500, detail: error, is_required: true },
      Cue { id: 4, at: 4500, detail: notice("Draft saved", stay: 2000) },
      Cue {
        id: 5,
        at: 6300,
        detail: alert("Your session ends in five minutes", stay: 5000),
        is_required: true,
      },
      Cue { id: 6, at: 6600, detail: notice("Finding your address", stay: 2000) },
      Cue { id: 7, at: 8700, detail: notice("No address found", stay: 3000) },
      Cue { id: 8, at: 12_000, detail: :focus(2) },
    ],
    rules: Rules {},
    speeds: [:slow, :usual, :fast],
  }
}

fn passport_form() -> Scenario {
  error = alert("Passport number must have nine digits", field: 1)
  Scenario {
    title: "Renew your passport",
    fields: [
      Field { id: 1, label: "Passport number" },
      Field { id: 2, label: "Last name" },
      Field { id: 3, label: "Continue", control: :button },
    ],
    cues: [
      Cue { id: 1, at: 0, detail: :focus(1) },
      Cue { id: 2, at: 1800, detail: :typing(Typing { keys: "5338012" }) },
      Cue { id: 3, at: 4000, detail: :focus(2) },
      Cue { id: 4, at: 4500, detail: error, is_required: true },
      Cue { id: 5, at: 5800, detail: :typing(Typing { keys: "Okafor" }) },
      Cue { id: 6, at: 11_000, detail: :focus(3) },
    ],
    rules: Rules { focus: :clears, typing: :clears, echo: :words },
    speeds: [:slow, :usual, :fast],
  }
}

fn polling_form() -> Scenario {
  answer = notice("You vote at Mill Road Library", field: 1)
  Scenario {
    title: "Find your polling station",
    fields: [
      Field { id: 1, label: "Street" },
      Field { id: 2, label: "Get directions", control: :link },
    ],
    cues: [
      Cue { id: 1, at: 0, detail: :focus(1) },
      Cue { id: 2, at: 1500, detail: :typing(Typing { keys: "Mill Road", pace: :slow }) },
      Cue {
        id: 3,
        at: 1800,
        detail: notice("214 streets match, keep typing to narrow", field: 1, stay: 1300),
      },
      Cue {
        id: 4,
        at: 3100,
        detail: notice("31 streets match, keep typing to narrow", field: 1, stay: 1300),
      },
      Cue {
        id: 5,
        at: 4400,
        detail: notice("4 streets match, keep typing to narrow", field: 1, stay: 1300),
      },
      Cue { id: 6, at: 5700, detail: answer, is_required: true },
      Cue { id: 7, at: 9500, detail: :focus(2) },
    ],
    rules: Rules { focus: :clears, typing: :waits, echo: :silent },
    speeds: [:slow, :usual, :fast],
  }
}

fn delivery_form() -> Scenario {
  error = Update { text: "Enter your full postcode", field: 1, occasion: :also_with_field }
  Scenario {
    title: "Order a new bin",
    fields: [
      Field { id: 1, label: "Postcode", hint: "Like N19 4AB" },
      Field { id: 2, label: "Town" },
    ],
    cues: [
      Cue { id: 1, at: 0, detail: :focus(1) },
      Cue { id: 2, at: 3800, detail: :typing(Typing { keys: "N19", pace: :slow }) },
      Cue { id: 3, at: 5500, detail: :focus(2) },
      Cue { id: 4, at: 5700, detail: :update(error), is_required: true },
      Cue { id: 5, at: 7300, detail: :typing(Typing { keys: "London" }) },
      Cue { id: 6, at: 10_000, detail: :focus(1) },
      Cue { id: 7, at: 15_500, detail: :typing(Typing { keys: " 4AB", pace: :slow }) },
    ],
    rules: Rules {},
    speeds: [:slow, :usual, :fast],
  }
}

fn blank_form() -> Scenario {
  Scenario {
    title: "My form",
    fields: [
      Field { id: 1, label: "Full name" },
      Field { id: 2, label: "Continue", control: :button },
    ],
    cues: [],
    rules: Rules {},
    speeds: [:slow, :usual, :fast],
  }
}
