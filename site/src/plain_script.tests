// A plain way to turn a scenario into messages, to compare the real one with. It acts out the
// events in order, and marks what was said in a field as stale when the focus leaves that field.
import ./cue { Control, Cue, Pace, Typing }
import ./message { Message, Track }
import ./plain_reader { parts_said, plain_fates, tick, ticks_a_word }
import ./rules { Speed }
import ./scenario { Scenario }

table role_of(control: Control) -> Str {
  :text   => "edit text"
  :button => "button"
  :link   => "link"
}

table keys_a_second(pace: Pace) -> Int {
  :slow   => 2
  :steady => 4
  :quick  => 10
}

fn split(text: Str) -> List<Text> {
  text.replace("\u{a0}", " ").words().list().map(word => Text(word))
}

fn focused_field(scenario: Scenario, time: Int) -> Int? {
  var focus: Int? = none, since = 0
  for cue in scenario.cues {
    if cue.detail is :focus(field) and since <= cue.at <= time { (focus, since) = (field, cue.at) }
  }

  focus
}

fn key_presses(scenario: Scenario, cue: Cue, typing: Typing) -> List<Message> {
  (echo, gap) = (scenario.rules.echo, 1000 / keys_a_second(typing.pace))
  var presses = List<Message>(), word = ""
  for key in typing.keys.chars {
    var words = List<Text>()
    if not key.is_space() { word.push_char(key) }
    if echo == :characters {
      words.push(if key.is_space() { "space" } else { "{key}" })
    }

    at = cue.at + presses.size * gap
    moves_on = focused_field(scenario, at + gap) != focused_field(scenario, at)
    if key.is_space() or moves_on or presses.size + 1 == typing.keys.char_count() {
      if echo == :words { words = split(word) }
      word = ""
    }

    presses.push(Message(:typing, at, words, cue: cue.id))
  }

  presses
}

fn saying(cue: Cue, track: Track, text: Str, stale_at: Int? = none, field: Int? = none) -> Message {
  Message(track, cue.at, split(text), stale_at: stale_at, cue: cue.id, field: field)
}

fn said_by(scenario: Scenario, cue: Cue) -> List<Message> {
  match cue.detail {
    :update(update) if update.occasion == :only_with_field => []
    :focus(id) => scenario.fields
      .filter(field => field.id == id)
      .map(
        field => saying(
          cue,
          :focus,
          "{field.label.trim()}, {role_of(field.control)} {field.hint else ""}",
        )
      )
    :typing(typing) => key_presses(scenario, cue, typing)
    :update(update) => {
      track: Track = if update.is_urgent { :alert } else { :notice }
      stale_at = update.stay.map(stay => cue.at + stay)
      [saying(cue, track, update.text, stale_at: stale_at, field: update.field)]
    }
  }
}

// The tied updates that a focus move finds. Each is put on the page at its time, and later taken
// off.
fn tied_words(scenario: Scenario, move: Cue) -> List<(Int, List<Text>)> {
  :focus(field) = move.detail else return []
  var page = List<(Int, List<Text>)>()
  for now in Set.of(scenario.cues.map(cue => Int(cue.at)).sorted()) {
    for cue in scenario.cues {
      :update(update) = cue.detail else continue
      if cue.at != now or now > move.at or update.field != field { continue }
      if update.occasion != :on_appearing { page.push((cue.id, split(update.text))) }
      if update.stay is some(stay) and move.at - now >= stay { page.retain(it => it.0 != cue.id) }
    }
  }

  page
}

pub fn plain_messages(scenario: Scenario) -> List<Message> {
  var pending = List<(Message, Cue)>()
  for cue in scenario.cues {
    for message in said_by(scenario, cue) { pending.push((message, cue)) }
  }

  var messages = List<Message>(), focus: Int? = none, said_in_field = List<Size>()
  for now in Set.of(pending.map(pair => pair.0.at).sorted()) {
    for track in [Track.focus, :typing, :notice, :alert] {
      for (message, cue) in pending {
        if message.at != now or message.track != track { continue }
        if cue.detail is :focus(field) and focus != field {
          for index in said_in_field { messages[index].stale_at = now }
          (focus, said_in_field) = (field, [])
        }

        if focus is not none and track is :focus | :typing { said_in_field.push(messages.size) }
        var whole = copy message
        for (id, words) in tied_words(scenario, cue) { whole.add_passage(id, words) }
        messages.push(whole)
      }
    }
  }

  messages
}

// A time that the plain reader got to the end of a cue's words.
pub data Hearing { cue: Int, is_own: Bool, is_stale: Bool }

// It takes the cues' words off the end of each message, and so doesn't rely on its passages.
pub fn plain_hearings(scenario: Scenario, messages: [Message], speed: Speed) -> List<Hearing> {
  var hearings = List<Hearing>()
  for index, fate in plain_fates(messages, scenario.rules, speed) {
    message = messages[index]
    (from, said) = match fate {
      :heard(start, _) => (start, Int(message.words.size))
      :cut(start, _, word, _) => (start, word)
      :dropped(_, _) => continue
    }

    is_stale = (message.stale_at else (from + 1)) <= from
    var end: Int = message.words.size
    if said == end {
      hearings.push(Hearing { cue: message.cue, is_own: true, is_stale: is_stale })
    }

    for (id, words) in reverse tied_words(scenario, cue_of(scenario, message.cue)) {
      cue = cue_of(scenario, id)
      parts_before = message.words[..end - words.size].sum(word => parts_said(word))
      begins = from + parts_before * ticks_a_word(speed) * tick
      is_gone =
        cue.detail is :update(update) and update.stay is some(stay) and begins - cue.at >= stay
      if said >= end {
        hearings.push(Hearing { cue: id, is_own: false, is_stale: is_stale or is_gone })
      }

      end -= words.size
    }
  }

  hearings
}

fn cue_of(scenario: Scenario, id: Int) -> Cue { scenario.cues.filter(cue => cue.id == id)[0] }

// The ids of the required cues that the plain reader doesn't finish at one of the speeds.
pub fn plain_failures(scenario: Scenario) -> List<Int> {
  messages = plain_messages(scenario)
  runs = scenario.speeds.map(speed => plain_hearings(scenario, messages, speed))
  scenario.cues
    .filter(cue => cue.is_required and not runs.all(run => run.any(it => it.cue == cue.id)))
    .map(cue => cue.id)
}
