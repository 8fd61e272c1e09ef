// Turns a scenario's cues into the messages that reach the reader.
import unicode
import ./cue { Cue, Field, Typing }
import ./form { FocusMove, Keystroke }
import ./message { Message, Passage }
import ./promises { is_in_time_order }
import ./rules { Echo }
import ./scenario { Scenario }
import ./script_promises {
  announces, comes_from, describes, finds, is_covered_by, is_in_track_order, is_key_press,
  is_on_page, is_passage_of, is_script_of, is_tied, says_in_turn, update_words, words_about,
}

part proofs/script

pub fn messages_of(scenario: Scenario) -> List<Message> {
  claim is_script_of(scenario, result)
  claim is_in_time_order(result) and is_in_track_order(result)

  var messages = List<Message>()
  for done, cue in scenario.cues {
    invariant every i in 0..done { is_covered_by(scenario, scenario.cues[i], messages) }
    invariant every message in messages {
      any i in 0..done { comes_from(scenario, scenario.cues[i], message) }
    }

    proof ids_differ(scenario)
    messages.append(messages_for(scenario, cue))
  }

  messages.sorted_by(message => (message.at, Int(message.track)))
}

fn messages_for(scenario: Scenario, cue: Cue) -> List<Message> {
  claim is_covered_by(scenario, cue, result)
  claim every message in result { comes_from(scenario, cue, message) }
  claim every message in result { message.cue == cue.id }

  match cue.detail {
    :focus(id) => [focus_message(scenario, cue, scenario.field(id))]
    :typing(typing) => key_messages(scenario, cue, typing)
    :update(update) if update.occasion == :only_with_field => []
    :update(update) => [announcement(scenario, cue, spoken_words(update.text))]
  }
}

fn focus_message(scenario: Scenario, move: Cue, field: Field) -> Message {
  claim result.cue == move.id and result.at == move.at and result.track == move.track()
  claim not result.words.is_empty()
  claim describes(scenario, field, move.at, result)

  var message = announcement(scenario, move, introduction(field))
  shown = form.updates_at(scenario, field.id, move.at)
  tied = shown.filter(cue => cue.is_tied())
  prove identical(tied, shown.filter(cue => is_tied(cue)))
  for done, cue in tied {
    invariant message.cue == move.id and message.at == move.at and message.track == move.track()
    invariant not message.words.is_empty()
    invariant says_in_turn(message, words_about(field), tied[..done])

    :update(update) = cue.detail else panic("only an update can be tied")
    spec before = message
    message.add_passage(cue.id, spoken_words(update.text))
    proof one_more_passage(before, message, words_about(field), tied[..done], cue)
    prove tied[..done] + [cue] == tied[..done + 1]
  }

  message
}

fn introduction(field: Field) -> List<Text> {
  claim result == words_about(field) and not result.is_empty()

  var words = spoken_words("{unicode.trim(field.label)}, {field.control.role}")
  if field.hint is some(hint) { words.append(words_of(hint)) }
  words
}

fn announcement(scenario: Scenario, cue: Cue, take words: List<Text>) -> Message {
  stale_at = form.end_of(scenario, cue)
  field = if cue.detail is :update(update) { update.field } else { none }
  Message(cue.track(), cue.at, words, stale_at: stale_at, cue: cue.id, field: field)
}

fn spoken_words(wording: Str) -> List<Text> {
  claim result == unicode.words(wording) and not result.is_empty()

  words = words_of(wording)
  if words.is_empty() { panic("wording that isn't blank has a word") }
  words
}

fn words_of(text: Str) -> List<Text> { unicode.words(text).map(word => Text(word)) }

// Each key is a message of its own. Its echo is stale once the focus has left its field.
fn key_messages(scenario: Scenario, cue: Cue, typing: Typing) -> List<Message> {
  claim result.size == typing.keys.char_count()
  claim every position, message in result {
    is_key_press(cue, typing, position, message) and message.passages.is_empty()
  }

  (moves, keys) = (form.focus_moves(scenario), form.keystrokes(cue.at, typing))
  List.filled_by(keys.size, index => {
    at = keys[index].at
    focus = moves.find_last_where(move => move.at <= at)
    stale_at = if focus is some(move) { form.focus_leaves(moves, move) } else { none }
    words = echo_of(keys, moves, index, scenario.rules.echo)
    Message(:typing, at, words, stale_at: stale_at, cue: cue.id)
  })
}

fn echo_of(keys: [Keystroke], moves: [FocusMove], index: Size, echo: Echo) -> List<Text> {
  is_space = keys[index].character.is_space()
  match echo {
    :characters => [if is_space { "space" } else { "{keys[index].character}" }]
    :words if ends_word(keys, moves, index) => {
      var start = index
      while start > 0 and not ends_word(keys, moves, start - 1) { start -= 1 }
      words_of(keys[start..index + 1].map(key => "{key.character}").join(""))
    }
    :words | :silent => []
  }
}

// A word ends at a space, at the last key, or at a key whose next goes to a different field.
fn ends_word(keys: [Keystroke], moves: [FocusMove], index: Size) -> Bool {
  next = keys.get(index + 1) else return true
  keys[index].character.is_space()
    or form.focus_at(moves, next.at) != form.focus_at(moves, keys[index].at)
}

// A focus move reads just the tied updates that are under its field, each whole and once.
pub proof fn reads_what_it_finds(scenario: Scenario, move: Cue, message: Message) {
  require move.detail is :focus(_) and announces(scenario, move, message)
  claim every cue in scenario.cues {
    message.passages.count(passage => passage.cue == cue.id) == Int(finds(move, cue))
  }

  claim every passage in message.passages {
    any cue in scenario.cues { finds(move, cue) and is_passage_of(cue, message, passage) }
  }

  :focus(id) = move.detail else return
  if form.updates_at(scenario, id, move.at) returns shown {
    tied = shown.filter(cue => is_tied(cue))
    prove message.passages.size == tied.size
      and every i, passage in message.passages { is_passage_of(tied[i], message, passage) }

    prove every cue in scenario.cues {
      message.passages.count(passage => passage.cue == cue.id) == Int(finds(move, cue))
    } by {
      same_ids(message.passages, tied, cue.id)
      tied_once(scenario, shown, id, move.at, cue)
    }
  }
}

proof fn ids_differ(scenario: Scenario) {
  claim every j in 0..scenario.cues.size {
    every i in 0..j { scenario.cues[i].id != scenario.cues[j].id }
  }
}
