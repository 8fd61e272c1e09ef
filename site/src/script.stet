// Turns a scenario's cues into the messages that reach the reader.
import unicode
import ./cue { Cue, Typing }
import ./form
import ./message { Message }
import ./promises { is_in_time_order }
import ./rules { Echo }
import ./scenario { Scenario }

pub fn messages_of(scenario: Scenario) -> List<Message> {
  claim is_in_time_order(result)

  messages = scenario.cues.flat_map(cue => messages_for(scenario, cue))
  messages.sorted_by(message => (message.at, Int(message.track)))
}

fn messages_for(scenario: Scenario, cue: Cue) -> List<Message> {
  match cue.detail {
    :focus(id) => {
      field = scenario.field(id)
      [announcement(scenario, cue, "{unicode.trim(field.label)}, {field.control.role}")]
    }
    :typing(typing) => key_messages(scenario, cue, typing)
    :update(update) => [announcement(scenario, cue, update.text)]
  }
}

fn announcement(scenario: Scenario, cue: Cue, text: Str) -> Message {
  Message {
    track: cue.track(),
    at: cue.at,
    words: words_of(text),
    stale_at: form.end_of(scenario, cue),
    is_required: cue.is_required,
    cue: cue.id,
  }
}

fn words_of(text: Str) -> List<Text> { unicode.words(text).map(word => Text(word)) }

// Each key is a message of its own. Its echo is stale once the focus has left its field.
fn key_messages(scenario: Scenario, cue: Cue, typing: Typing) -> List<Message> {
  (moves, keys) = (form.focus_moves(scenario), form.keystrokes(cue.at, typing))
  List.filled_by(keys.size, index => {
    at = keys[index].at
    focus = moves.find_last_where(move => move.at <= at)
    stale_at = if focus is some(move) { form.focus_leaves(moves, move) } else { none }
    Message {
      track: :typing,
      at,
      words: echo_of(keys, index, scenario.rules.echo),
      stale_at,
      cue: cue.id,
    }
  })
}

fn echo_of(keys: [form.Keystroke], index: Size, echo: Echo) -> List<Text> {
  is_space = keys[index].character.is_space()
  match echo {
    :characters => [if is_space { "space" } else { "{keys[index].character}" }]
    :words if is_space or index == keys.size - 1 => {
      start = keys[..index].find_last_where(key => key.character.is_space()) else 0
      words_of(keys[start..index + 1].map(key => "{key.character}").join(""))
    }
    :words | :silent => []
  }
}
