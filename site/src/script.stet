// Turns a scenario's cues into the messages that reach the reader.
import unicode
import ./cue { Cue, Field, Typing }
import ./form { FocusMove, Keystroke }
import ./message { Message }
import ./promises { is_in_time_order }
import ./rules { Echo }
import ./scenario { Scenario }
import ./script_promises {
  comes_from, is_covered_by, is_in_track_order, is_key_press, is_script_of,
}

pub fn messages_of(scenario: Scenario) -> List<Message> {
  claim is_script_of(scenario, result)
  claim is_in_time_order(result) and is_in_track_order(result)

  var messages = List<Message>()
  for done, cue in scenario.cues {
    invariant every i in 0..done { is_covered_by(scenario, scenario.cues[i], messages) }
    invariant every message in messages {
      any i in 0..done { comes_from(scenario, scenario.cues[i], message) }
    }

    proof ids_differ(scenario)
    messages.append(messages_for(scenario, cue))
  }

  messages.sorted_by(message => (message.at, Int(message.track)))
}

fn messages_for(scenario: Scenario, cue: Cue) -> List<Message> {
  claim is_covered_by(scenario, cue, result)
  claim every message in result { comes_from(scenario, cue, message) }
  claim every message in result { message.cue == cue.id }

  match cue.detail {
    :focus(id) => [focus_message(scenario, cue, scenario.field(id))]
    :typing(typing) => key_messages(scenario, cue, typing)
    :update(update) if update.occasion == :only_with_field => []
    :update(update) => [announcement(scenario, cue, spoken_words(update.text))]
  }
}

fn focus_message(scenario: Scenario, move: Cue, field: Field) -> Message {
  var message = announcement(scenario, move, introduction(field))
  for cue in form.updates_at(scenario, field.id, move.at) {
    if cue.detail is :update(update) and update.occasion.is_tied {
      message.add_passage(cue.id, spoken_words(update.text))
    }
  }

  message
}

fn introduction(field: Field) -> List<Text> {
  var words = spoken_words("{unicode.trim(field.label)}, {field.control.role}")
  if field.hint is some(hint) { words.append(words_of(hint)) }
  words
}

fn announcement(scenario: Scenario, cue: Cue, take words: List<Text>) -> Message {
  stale_at = form.end_of(scenario, cue)
  Message(cue.track(), cue.at, words, stale_at: stale_at, cue: cue.id)
}

fn spoken_words(wording: Str) -> List<Text> {
  words = words_of(wording)
  if words.is_empty() { panic("wording that isn't blank has a word") }
  words
}

fn words_of(text: Str) -> List<Text> { unicode.words(text).map(word => Text(word)) }

// Each key is a message of its own. Its echo is stale once the focus has left its field.
fn key_messages(scenario: Scenario, cue: Cue, typing: Typing) -> List<Message> {
  claim result.size == typing.keys.char_count()
  claim every position, message in result {
    is_key_press(cue, typing, position, message) and message.passages.is_empty()
  }

  (moves, keys) = (form.focus_moves(scenario), form.keystrokes(cue.at, typing))
  List.filled_by(keys.size, index => {
    at = keys[index].at
    focus = moves.find_last_where(move => move.at <= at)
    stale_at = if focus is some(move) { form.focus_leaves(moves, move) } else { none }
    words = echo_of(keys, moves, index, scenario.rules.echo)
    Message(:typing, at, words, stale_at: stale_at, cue: cue.id)
  })
}

fn echo_of(keys: [Keystroke], moves: [FocusMove], index: Size, echo: Echo) -> List<Text> {
  is_space = keys[index].character.is_space()
  match echo {
    :characters => [if is_space { "space" } else { "{keys[index].character}" }]
    :words if ends_word(keys, moves, index) => {
      var start = index
      while start > 0 and not ends_word(keys, moves, start - 1) { start -= 1 }
      words_of(keys[start..index + 1].map(key => "{key.character}").join(""))
    }
    :words | :silent => []
  }
}

// A word ends at a space, at the last key, or at a key whose next goes to a different field.
fn ends_word(keys: [Keystroke], moves: [FocusMove], index: Size) -> Bool {
  next = keys.get(index + 1) else return true
  keys[index].character.is_space()
    or form.focus_at(moves, next.at) != form.focus_at(moves, keys[index].at)
}

proof fn ids_differ(scenario: Scenario) {
  claim every j in 0..scenario.cues.size {
    every i in 0..j { scenario.cues[i].id != scenario.cues[j].id }
  }
}
