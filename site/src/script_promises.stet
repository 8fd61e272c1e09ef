// What the claims about a scenario's messages mean. Nothing here is built, and none of it calls the
// code that makes the messages.
import unicode
import ./cue { Cue, Field, Typing }
import ./message { Message }
import ./scenario { Scenario }

// Each focus move and update is exactly one message, each key is another, and there are no more.
pub spec fn is_script_of(scenario: Scenario, messages: [Message]) -> Bool {
  (every cue in scenario.cues { is_covered_by(scenario, cue, messages) })
    and every message in messages {
      any cue in scenario.cues { comes_from(scenario, cue, message) }
    }
}

pub spec fn is_covered_by(scenario: Scenario, cue: Cue, messages: [Message]) -> Bool {
  own = messages.count(message => message.cue == cue.id)
  if cue.detail is :typing(typing) {
    own == typing.keys.char_count() and every position in 0..typing.keys.char_count() {
      any message in messages { is_key_press(cue, typing, position, message) }
    }
  } else {
    own == 1 and any message in messages { announces(scenario, cue, message) }
  }
}

pub spec fn comes_from(scenario: Scenario, cue: Cue, message: Message) -> Bool {
  if cue.detail is :typing(_) {
    message.cue == cue.id and message.track == :typing and not message.is_required
  } else {
    announces(scenario, cue, message)
  }
}

// Whether the message has a focus move's or an update's time, track, words and required mark.
pub spec fn announces(scenario: Scenario, cue: Cue, message: Message) -> Bool {
  message.cue == cue.id
    and message.at == cue.at
    and message.is_required == cue.is_required
    and not message.words.is_empty()
    and match cue.detail {
      :focus(id) => message.track == :focus and any field in scenario.fields {
        field.id == id and message.words == words_about(field)
      }
      :update(update) => message.track == (if update.is_urgent { :alert } else { :notice })
        and message.words == unicode.words(update.text)
        and if update.stay is some(stay) {
          message.stale_at == cue.at + stay
        } else {
          message.stale_at is none
        }
      :typing(_) => false
    }
}

// A field's label, its role and then its hint.
pub spec fn words_about(field: Field) -> [Str] {
  name = unicode.words("{unicode.trim(field.label)}, {field.control.role}")
  if field.hint is some(hint) { name + unicode.words(hint) } else { name }
}

// A key that went missing couldn't interrupt, and a required message might pass for that reason.
pub spec fn is_key_press(cue: Cue, typing: Typing, position: Int, message: Message) -> Bool {
  message.cue == cue.id
    and message.track == :typing
    and message.at == cue.at + position * typing.pace.key_time
}

// Messages at one instant go in the order of their tracks.
pub spec fn is_in_track_order(messages: [Message]) -> Bool {
  every later in 0..messages.size {
    every earlier in 0..later {
      if messages[earlier].at == messages[later].at {
        Int(messages[earlier].track) <= Int(messages[later].track)
      }
    }
  }
}
