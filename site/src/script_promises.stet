// What the claims about a scenario's messages mean. Nothing here is built. Of the code that makes
// the messages, it calls only `form.updates_at`, which has claims of its own.
import unicode
import ./cue { Cue, Field, Typing }
import ./form
import ./message { Message, Passage }
import ./scenario { Scenario }

// Each focus move is exactly one message, and so is each update unless it's read only with its
// field. Each key is another, and there are no more.
pub spec fn is_script_of(scenario: Scenario, messages: [Message]) -> Bool {
  (every cue in scenario.cues { is_covered_by(scenario, cue, messages) })
    and every message in messages {
      any cue in scenario.cues { comes_from(scenario, cue, message) }
    }
}

pub spec fn is_covered_by(scenario: Scenario, cue: Cue, messages: [Message]) -> Bool {
  own = messages.count(message => message.cue == cue.id)
  if cue.detail is :typing(typing) {
    own == typing.keys.char_count() and every position in 0..typing.keys.char_count() {
      any message in messages { is_key_press(cue, typing, position, message) }
    }
  } else if cue.detail is :update(update) and update.occasion == :only_with_field {
    own == 0
  } else {
    own == 1 and any message in messages { announces(scenario, cue, message) }
  }
}

pub spec fn comes_from(scenario: Scenario, cue: Cue, message: Message) -> Bool {
  if cue.detail is :typing(_) {
    message.cue == cue.id and message.track == :typing and message.passages.is_empty()
  } else {
    announces(scenario, cue, message)
  }
}

// Whether the message has a focus move's or an update's time, track and words, and an update's
// field.
pub spec fn announces(scenario: Scenario, cue: Cue, message: Message) -> Bool {
  message.cue == cue.id
    and message.at == cue.at
    and not message.words.is_empty()
    and match cue.detail {
      :focus(id) => message.track == :focus and any field in scenario.fields {
        field.id == id and describes(scenario, field, cue.at, message)
      }
      :update(update) => message.track == (if update.is_urgent { :alert } else { :notice })
        and update.occasion != :only_with_field
        and message.field == update.field
        and message.words == unicode.words(update.text)
        and message.passages.is_empty()
        and if update.stay is some(stay) {
          message.stale_at == cue.at + stay
        } else {
          message.stale_at is none
        }
      :typing(_) => false
    }
}

// A field's label, its role and then its hint.
pub spec fn words_about(field: Field) -> [Str] {
  name = unicode.words("{unicode.trim(field.label)}, {field.control.role}")
  if field.hint is some(hint) { name + unicode.words(hint) } else { name }
}

// An update is on the page from the instant that it appears, and not at the instant that it leaves.
pub spec fn is_on_page(cue: Cue, field: Int?, time: Int) -> Bool {
  cue.detail is :update(update)
    and update.field == field
    and cue.at <= time
    and if update.stay is some(stay) { time < cue.at + stay }
}

pub spec fn is_tied(cue: Cue) -> Bool {
  cue.detail is :update(update) and update.occasion is :also_with_field | :only_with_field
}

// Whether the message is about the field, and then says the tied updates that the form shows there.
pub spec fn describes(scenario: Scenario, field: Field, time: Int, message: Message) -> Bool {
  opaque
  form.updates_at(scenario, field.id, time) returns _
    and says_in_turn(
      message,
      words_about(field),
      form.updates_at(scenario, field.id, time).filter(cue => is_tied(cue)),
    )
}

// Splitting text into words fails to return only if memory runs out.
pub spec fn update_words(cue: Cue) -> [Str] {
  opaque
  :update(update) = cue.detail else return []
  if unicode.words(update.text) returns _ { unicode.words(update.text) } else { [] }
}

// Whether the message is these opening words and then those of each update, with nothing between,
// and knows where each update ends.
pub spec fn says_in_turn(message: Message, opening: [Str], updates: [Cue]) -> Bool {
  opaque
  (words, passages) = (message.words, message.passages)
  opening.size <= words.size
    and words[..opening.size] == opening
    and passages.size == updates.size
    and words.size
      == if passages.size == 0 { opening.size } else { passages[passages.size - 1].end }
    and every i, passage in passages {
      start = if i == 0 { opening.size } else { passages[i - 1].end }
      is_passage_of(updates[i], message, passage)
        and passage.end == start + update_words(updates[i]).size
    }
}

// Whether one cue is a focus move, and the other a tied update that's under its field just then.
pub spec fn finds(move: Cue, cue: Cue) -> Bool {
  move.detail is :focus(field) and is_tied(cue) and is_on_page(cue, field, move.at)
}

// Whether the passage is all of this update's words, in their order.
pub spec fn is_passage_of(cue: Cue, message: Message, passage: Passage) -> Bool {
  words = update_words(cue)
  passage.cue == cue.id
    and words.size <= passage.end <= message.words.size
    and passage.start == passage.end - words.size
    and message.words[passage.end - words.size..passage.end] == words
}

// A key that went missing couldn't interrupt, and a required message might pass for that reason.
pub spec fn is_key_press(cue: Cue, typing: Typing, position: Int, message: Message) -> Bool {
  message.cue == cue.id
    and message.track == :typing
    and message.at == cue.at + position * typing.pace.key_time
}

// Messages at one instant go in the order of their tracks.
pub spec fn is_in_track_order(messages: [Message]) -> Bool {
  every later in 0..messages.size {
    every earlier in 0..later {
      if messages[earlier].at == messages[later].at {
        Int(messages[earlier].track) <= Int(messages[later].track)
      }
    }
  }
}
