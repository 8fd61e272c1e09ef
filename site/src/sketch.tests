// What the tests generate: first messages for the reader alone, and then whole scenarios.
import ./cue {
  Cue, Detail, Field, Keys, Occasion, Pace, Start, Stay, Typing, Update, Wording, latest_start,
}
import ./message { Message, Track }
import ./plain_reader { tick, ticks_a_word }
import ./rules { Rules, Speed }
import ./sample_form { scenario_of }
import ./scenario { Scenario }

type Few = Int where 0 <= it <= 5

// Gaps of whole words make a message arrive just as another ends, at any speed.
pub type Gap = instant | ticks(Few) | words(Few)

fn Gap.length(self, speed: Speed) -> Int {
  match self {
    :instant => 0
    :ticks(count) => count * tick
    :words(count) => count * ticks_a_word(speed) * tick
  }
}

// Words to generate, which take from one to four words' time.
pub table Sample | text: Str {
  letters        | "word"
  shortened      | "don’t"
  dash           | "-"
  joined         | "follow-up"
  postcode       | "N19"
  price          | "£12.50,"
}

type Samples = List<Sample> where it.size <= 5
type EitherField = Int where 1 <= it <= 2

// A message to generate, which comes some time after the one before it.
pub data Arrival {
  track: Track,
  after: Gap,
  words: Samples,
  on_page_for: Gap?,
  field: EitherField?,
}

pub fn messages_from(arrivals: [Arrival], speed: Speed) -> List<Message> {
  var messages = List<Message>(), at = 0
  for arrival in arrivals {
    at += arrival.after.length(speed)
    words = arrival.words.map(word => Text(word.text))
    stale_at = arrival.on_page_for.map(stay => at + stay.length(speed))
    field = arrival.field.map(id => Int(id))
    messages.push(Message(arrival.track, at, words, stale_at: stale_at, field: field))
  }

  messages
}

// Most of these are notices under a field, and they come faster than they can be said.
pub data Rush { track: Track?, after: Few, word: Sample, on_page_for: Gap?, field: EitherField }

pub fn rushed(rushes: [Rush]) -> List<Arrival> {
  rushes.map(rush => Arrival {
    track: rush.track else :notice,
    after: :ticks(rush.after),
    words: [rush.word, rush.word],
    on_page_for: rush.on_page_for,
    field: rush.field,
  })
}

// The rules as drawn but with the switch on, and then the same with nothing allowed to jump the
// queue.
pub fn replacing(rules: Rules) -> List<Rules> {
  on = Rules { ..rules, keeps_latest_notice: true }
  [on, Rules { ..on, focus: :waits, typing: :waits, alert: :waits }]
}

type FieldId = Int where 1 <= it <= 3
type Ticks = Int where 0 <= it <= 40
type Words = List<Sample> where 1 <= it.size <= 6

// The part of the timeline that the events are in.
table Stretch | start: Int {
  early       | 0
  late        | latest_start - 40 * tick
}

table Phrase | keys: Str {
  letter     | "é"
  word       | "N19"
  words      | "a bc d"
  spaces     | " a \u{a0}b "
}

type Act =
  | focus(FieldId)
  | typing(Phrase, Pace)
  | update(words: Words, is_urgent: Bool, place: (FieldId, Occasion)?, stay: Ticks?)

data Placing { at: Ticks, act: Act, is_required: Bool }
type Placings = List<Placing> where it.size <= 10

// A scenario to generate. Its events are close together, in no order, and often at one instant.
pub data Sketch { stretch: Stretch, placings: Placings, rules: Rules, speeds: (Speed, Speed) }

pub fn Sketch.scenario(self) -> Scenario {
  var cues = List<Cue>()
  for index, placing in @placings {
    cues.push(Cue {
      // The ids fall, so that nothing can take them for positions.
      id: 20 - index,
      at: Start(@stretch.start + placing.at * tick),
      detail: detail_of(placing.act),
      is_required: placing.is_required and placing.act is not :typing(_, _),
    })
  }

  fields: List<Field> = [
    Field { id: 3, label: " Full name ", hint: " As on\u{a0}page 2" },
    Field { id: 1, label: "Continue", control: :button },
    Field { id: 2, label: "Get help 24/7", control: :link },
  ]
  speeds = Speed.all.filter(speed => speed == @speeds.0 or speed == @speeds.1)
  scenario_of(cues, rules: @rules, speeds: speeds, fields: fields)
}

// The scenario as drawn, and then one in which ties matter more often. That has all its updates
// required and under one field, most of its focus moves to that field, and more time between them.
pub fn Sketch.scenarios(self) -> List<Scenario> {
  drawn = @scenario()
  var cues = copy drawn.cues
  for edit cue in cues {
    cue.at = Start((cue.at - @stretch.start) * 2)
    if cue.detail == :focus(2) { cue.detail = :focus(1) }
    if cue.detail is :update(update) {
      occasion = if update.field is none { :also_with_field } else { update.occasion }
      cue.detail = :update(Update { ..update, field: 1, occasion })
      cue.is_required = true
    }
  }

  [drawn, Scenario { ..drawn, cues }]
}

fn detail_of(act: Act) -> Detail {
  match act {
    :focus(field) => :focus(field)
    :typing(phrase, pace) => :typing(Typing { keys: Keys(phrase.keys), pace })
    :update(words, is_urgent, place, stay) => :update(Update {
      text: Wording(words.map(word => Text(word.text)).join(" ")),
      is_urgent,
      field: place.map(it => Int(it.0)),
      occasion: place.map(it => it.1) else :on_appearing,
      stay: stay.map(ticks => Stay((ticks + 2) * tick)),
    })
  }
}
