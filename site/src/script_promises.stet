// What the claims about a scenario's messages mean. Nothing here is built, and none of it calls the
// code that makes the messages.
import unicode
import ./cue { Cue, Field, Typing }
import ./message { Message }
import ./scenario { Scenario }

// Each focus move is exactly one message, and so is each update unless it's read only with its
// field. Each key is another, and there are no more.
pub spec fn is_script_of(scenario: Scenario, messages: [Message]) -> Bool {
  (every cue in scenario.cues { is_covered_by(scenario, cue, messages) })
    and every message in messages {
      any cue in scenario.cues { comes_from(scenario, cue, message) }
    }
}

pub spec fn is_covered_by(scenario: Scenario, cue: Cue, messages: [Message]) -> Bool {
  own = messages.count(message => message.cue == cue.id)
  if cue.detail is :typing(typing) {
    own == typing.keys.char_count() and every position in 0..typing.keys.char_count() {
      any message in messages { is_key_press(cue, typing, position, message) }
    }
  } else if cue.detail is :update(update) and update.occasion == :only_with_field {
    own == 0
  } else {
    own == 1 and any message in messages { announces(scenario, cue, message) }
  }
}

pub spec fn comes_from(scenario: Scenario, cue: Cue, message: Message) -> Bool {
  if cue.detail is :typing(_) {
    message.cue == cue.id and message.track == :typing and message.passages.is_empty()
  } else {
    announces(scenario, cue, message)
  }
}

// Whether the message has a focus move's or an update's time, track and words.
pub spec fn announces(scenario: Scenario, cue: Cue, message: Message) -> Bool {
  message.cue == cue.id
    and message.at == cue.at
    and not message.words.is_empty()
    and match cue.detail {
      :focus(id) => message.track == :focus and any field in scenario.fields {
        field.id == id and says_in_turn(message, words_about(field), tied_to(scenario, id, cue.at))
      }
      :update(update) => message.track == (if update.is_urgent { :alert } else { :notice })
        and update.occasion != :only_with_field
        and message.words == unicode.words(update.text)
        and message.passages.is_empty()
        and if update.stay is some(stay) {
          message.stale_at == cue.at + stay
        } else {
          message.stale_at is none
        }
      :typing(_) => false
    }
}

// A field's label, its role and then its hint.
pub spec fn words_about(field: Field) -> [Str] {
  name = unicode.words("{unicode.trim(field.label)}, {field.control.role}")
  if field.hint is some(hint) { name + unicode.words(hint) } else { name }
}

// An update is on the page from the instant that it appears, and not at the instant that it leaves.
pub spec fn is_on_page(cue: Cue, field: Int?, time: Int) -> Bool {
  cue.detail is :update(update)
    and update.field == field
    and cue.at <= time
    and if update.stay is some(stay) { time < cue.at + stay }
}

// The oldest is at the top, and those that appear together are in the order that they were added.
pub spec fn shown_under(scenario: Scenario, field: Int?, time: Int) -> [Cue] {
  scenario.cues.filter(cue => is_on_page(cue, field, time)).sorted_by(cue => cue.at)
}

pub spec fn is_tied(cue: Cue) -> Bool {
  cue.detail is :update(update) and update.occasion is :also_with_field | :only_with_field
}

pub spec fn tied_to(scenario: Scenario, field: Int, time: Int) -> [Cue] {
  shown_under(scenario, field, time).filter(cue => is_tied(cue))
}

pub spec fn update_words(cue: Cue) -> [Str] {
  if cue.detail is :update(update) { unicode.words(update.text) } else { [] }
}

// Whether the message is these opening words and then those of each update, with nothing between,
// and knows where each update ends.
pub spec fn says_in_turn(message: Message, opening: [Str], updates: [Cue]) -> Bool {
  message.words == opening + updates.flat_map(cue => update_words(cue))
    and message.passages.size == updates.size
    and every i, passage in message.passages {
      passage.cue == updates[i].id
        and passage.end == opening.size + updates[..i + 1].flat_map(cue => update_words(cue)).size
    }
}

// A key that went missing couldn't interrupt, and a required message might pass for that reason.
pub spec fn is_key_press(cue: Cue, typing: Typing, position: Int, message: Message) -> Bool {
  message.cue == cue.id
    and message.track == :typing
    and message.at == cue.at + position * typing.pace.key_time
}

// Messages at one instant go in the order of their tracks.
pub spec fn is_in_track_order(messages: [Message]) -> Bool {
  every later in 0..messages.size {
    every earlier in 0..later {
      if messages[earlier].at == messages[later].at {
        Int(messages[earlier].track) <= Int(messages[later].track)
      }
    }
  }
}
