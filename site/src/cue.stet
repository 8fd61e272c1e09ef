// The things that a designer places: the form's fields, and the cues on the timeline. The page
// calls a cue an "event".
import json { Json }
import ./message { Track }

pub const latest_start = 120_000
pub const shortest_stay = 100

pub type Start = Int where 0 <= it <= latest_start
pub type Stay = Int where shortest_stay <= it <= latest_start

// It can't be blank, or a required message with nothing to say would always pass.
pub type Wording = Text where not it.is_blank() and it.size <= 400
pub type Keys = Text where 1 <= it.size <= 60

// `role` is what the reader says after a field's label.
pub table Control | label: Str | role: Str {
  text            | "Text box" | "edit text"
  button          | "Button"   | "button"
  link            | "Link"     | "link"
}

pub Control is Json

pub data Field is Json {
  key id: Int,
  label: Wording,
  control: Control = :text,
  hint: Wording? = none,
}

pub table Pace | label: Str                | key_time: Int {
  slow         | "Slow, 2 keys a second"   | 500
  steady       | "Steady, 4 keys a second" | 250
  quick        | "Quick, 10 keys a second" | 100
}

pub Pace is Json

// The keys go to whichever field has the focus when each is pressed.
pub data Typing is Json { keys: Keys, pace: Pace = :steady }

pub fn Typing.duration(self) -> Int { @keys.char_count() * @pace.key_time }

// When an update is read. A tied one is part of each focus move to its field while it's on the
// page.
pub table Occasion | label: Str                           | is_tied: Bool {
  on_appearing     | "When it appears"                    | false
  also_with_field  | "When it appears and with its field" | true
  only_with_field  | "Only with its field"                | true
}

pub Occasion is Json

// Text that appears on the page, and that the reader announces.
pub data Update is Json {
  text: Wording,
  is_urgent: Bool = false,
  // The id of the field that it's shown under, or none for the foot of the form.
  field: Int? = none,
  // How long it's on the page, or none if it's never taken away.
  stay: Stay? = none,
  occasion: Occasion = :on_appearing,
} where field is not none or occasion == :on_appearing

// At the foot of the form, there's no field to be tied to.
pub fn Update.shown_under(self, field: Int?) -> Update {
  Update { ..self, field, occasion: if field is none { :on_appearing } else { @occasion } }
}

pub fn Update.track(self) -> Track {
  if @is_urgent { :alert } else { :notice }
}

pub type Detail = focus(field: Int) | typing(Typing) | update(Update)

pub Detail is Json

pub data Cue is Json { key id: Int, at: Start, detail: Detail, is_required: Bool = false }

pub fn Cue.track(self) -> Track {
  match @detail {
    :focus(_) => :focus
    :typing(_) => :typing
    :update(update) => update.track()
  }
}

// The id of the field that the cue depends on.
pub fn Cue.field(self) -> Int? {
  match @detail {
    :focus(field) => field
    :typing(_) => none
    :update(update) => update.field
  }
}

pub fn Cue.is_tied(self) -> Bool { @detail is :update(update) and update.occasion.is_tied }

// The part of a cue that's moved: all of it, or just the time at which it leaves the page.
pub type Grip = whole | end

pub fn Cue.shifted(self, grip: Grip, by: Int) -> Cue {
  if grip == :end and @detail is :update(update) and update.stay is some(stay) {
    longer = Stay((stay + by).clamp(shortest_stay, latest_start))
    return Cue { ..self, detail: :update(Update { ..update, stay: longer }) }
  }

  Cue { ..self, at: Start((@at + by).clamp(0, latest_start)) }
}
