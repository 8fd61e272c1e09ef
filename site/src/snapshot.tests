import ./plain_reader { Speech, plain_run, tick }
import ./sketch { Arrival, Rush, messages_from, replacing, rushed }

test "a message that may jump the queue is listed first" {
  messages = [Message(:notice, 0, ["a"]), Message(:notice, 10, ["b"]), Message(:alert, 20, ["c"])]
  fates = [Fate.heard(0, 100), Fate.heard(200, 300), Fate.heard(100, 200)]
  run = Run { speed: :fastest, fates, places: [0, 1, 2] }
  rules = Rules { alert: :goes_next }
  expect snapshot_at(messages, run, rules, 20) == Snapshot { speaking: 0, queue: [2, 1] }
  expect snapshot_at(messages, run, rules, 200) == Snapshot { speaking: 1, past: [2, 0] }
}

fn expect_words(message: Message, fate: Fate, speech: Speech, speed: Speed, time: Int) {
  (done, total) = (speech.words_done, message.words.size)
  finished = if fate is :cut(_, _, word, _) { word } else { total }
  expected = List.filled(done, WordState.said)
    + [WordState.saying]
    + List.filled(max(finished - done - 1, 0), WordState.to_come)
    + List.filled(total - max(finished, done + 1), WordState.never_said)
  expect word_states(message, fate, speed.word_time(), time) == expected
  expect words_left(message, fate, speed.word_time(), time)
    == message.words[done..finished].join(" ")
}

type Arrivals = List<Arrival> where it.size <= 12
type Rushes = List<Rush> where it.size <= 12

test "scrubbing shows a plain reader's word and queue at every tick" (
  arrivals: Arrivals,
  rules: Rules,
  speed: Speed,
) {
  expect_plain_glimpses(messages_from(arrivals, speed), rules, speed)
}

test "scrubbing shows a plain reader's queue when notices pile up" (
  rushes: Rushes,
  drawn: Rules,
  speed: Speed,
) {
  messages = messages_from(rushed(rushes), speed)
  for rules in replacing(drawn) { expect_plain_glimpses(messages, rules, speed) }
}

fn expect_plain_glimpses(messages: [Message], rules: Rules, speed: Speed) {
  run = reader.read_aloud(messages, rules, speed)
  for glimpse in plain_run(messages, rules, speed).glimpses {
    // Nothing changes between one tick and the next.
    for time in [glimpse.time, glimpse.time + tick - 1] {
      now = snapshot_at(messages, run, rules, time)
      expect now.speaking == glimpse.speech?.index
      expect now.queue == glimpse.queue.filter(index => not messages[index].words.is_empty())
      expect now.past.map(index => Int(index)).sorted()
        == glimpse.finished.filter(index => not messages[index].words.is_empty()).sorted()
      if glimpse.speech is some(speech) {
        expect_words(messages[speech.index], run.fates[speech.index], speech, speed, time)
      }
    }
  }
}

test "a message is on show at its key moment" (arrivals: Arrivals, rules: Rules, speed: Speed) {
  messages = messages_from(arrivals, speed)
  run = reader.read_aloud(messages, rules, speed)
  for index, message in messages {
    if message.words.is_empty() { continue }
    fate = run.fates[index]
    now = snapshot_at(messages, run, rules, key_moment(message, fate))
    if fate.end() > fate.start() {
      expect now.speaking == index
    } else if not fate.was_spoken() and fate.start() > message.at {
      expect now.queue.has(index)
    } else {
      expect now.past.has(index)
    }
  }
}
