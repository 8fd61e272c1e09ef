// Scenarios to generate. Their events are close together, in no order, and often at one instant.
import ./cue {
  Cue, Detail, Field, Keys, Occasion, Pace, Start, Stay, Typing, Update, Wording, latest_start,
}
import ./plain_reader { Sample, tick }
import ./rules { Rules, Speed }
import ./sample_form { scenario_of }
import ./scenario { Scenario }

type FieldId = Int where 1 <= it <= 3
type Ticks = Int where 0 <= it <= 40
type Words = List<Sample> where 1 <= it.size <= 6

// The part of the timeline that the events are in.
table Stretch | start: Int {
  early       | 0
  late        | latest_start - 40 * tick
}

table Phrase | keys: Str {
  letter     | "é"
  word       | "N19"
  words      | "a bc d"
  spaces     | " a \u{a0}b "
}

type Act =
  | focus(FieldId)
  | typing(Phrase, Pace)
  | update(words: Words, is_urgent: Bool, place: (FieldId, Occasion)?, stay: Ticks?)

data Placing { at: Ticks, act: Act, is_required: Bool }
type Placings = List<Placing> where it.size <= 10

pub data Sketch { stretch: Stretch, placings: Placings, rules: Rules, speeds: (Speed, Speed) }

pub fn Sketch.scenario(self) -> Scenario {
  var cues = List<Cue>()
  for index, placing in @placings {
    cues.push(Cue {
      // The ids fall, so that nothing can take them for positions.
      id: 20 - index,
      at: Start(@stretch.start + placing.at * tick),
      detail: detail_of(placing.act),
      is_required: placing.is_required and placing.act is not :typing(_, _),
    })
  }

  fields: List<Field> = [
    Field { id: 3, label: " Full name ", hint: " As on\u{a0}page 2" },
    Field { id: 1, label: "Continue", control: :button },
    Field { id: 2, label: "Get help 24/7", control: :link },
  ]
  speeds = Speed.all.filter(speed => speed == @speeds.0 or speed == @speeds.1)
  scenario_of(cues, rules: @rules, speeds: speeds, fields: fields)
}

// The scenario as drawn, and then one in which ties matter more often. That has all its updates
// required and under one field, most of its focus moves to that field, and more time between them.
pub fn Sketch.scenarios(self) -> List<Scenario> {
  drawn = @scenario()
  var cues = copy drawn.cues
  for edit cue in cues {
    cue.at = Start((cue.at - @stretch.start) * 2)
    if cue.detail == :focus(2) { cue.detail = :focus(1) }
    if cue.detail is :update(update) {
      occasion = if update.field is none { :also_with_field } else { update.occasion }
      cue.detail = :update(Update { ..update, field: 1, occasion })
      cue.is_required = true
    }
  }

  [drawn, Scenario { ..drawn, cues }]
}

fn detail_of(act: Act) -> Detail {
  match act {
    :focus(field) => :focus(field)
    :typing(phrase, pace) => :typing(Typing { keys: Keys(phrase.keys), pace })
    :update(words, is_urgent, place, stay) => :update(Update {
      text: Wording(words.map(word => Text(word.text)).join(" ")),
      is_urgent,
      field: place.map(it => Int(it.0)),
      occasion: place.map(it => it.1) else :on_appearing,
      stay: stay.map(ticks => Stay((ticks + 2) * tick)),
    })
  }
}
