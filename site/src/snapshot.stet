// What the reader is doing at one instant of a run.
import ./message { Fate, Message }
import ./rules { Rules }

// These are positions in the run's messages. The queue is in the order that it would be spoken, and
// the past begins with the most recent.
pub data Snapshot { speaking: Size? = none, queue: List<Size> = [], past: List<Size> = [] }

pub fn snapshot_at(messages: [Message], fates: [Fate], rules: Rules, time: Int) -> Snapshot {
  var now = Snapshot {}
  for index, message in messages {
    if message.at > time or message.words.is_empty() { continue }
    if time < fates[index].start() {
      now.queue.push(index)
    } else if time < fates[index].end() {
      now.speaking = index
    } else {
      now.past.push(index)
    }
  }

  now.queue.sort_by(index => rules.manner(messages[index].track) == :waits)
  now.past.sort_by(index => fates[index].end())
  now.past.reverse()
  now
}

pub type WordState = said | saying | to_come | never_said

// The state of the word at this position, in a message that's being spoken.
pub fn word_state(fate: Fate, position: Int, word_time: Int, time: Int) -> WordState {
  current = (time - fate.start()) / word_time
  if position < current { return :said }
  if position == current { return :saying }
  if fate is :cut(_, _, word, _) and position >= word { :never_said } else { :to_come }
}

// The words that have yet to be finished, and will be, in a message that's being spoken.
pub fn words_left(message: Message, fate: Fate, word_time: Int, time: Int) -> Text {
  (first, end) = ((time - fate.start()) / word_time, (fate.end() - fate.start()) / word_time)
  message.words[first..end].join(" ")
}

// The best time to look at a message: as it begins if it's heard, or else just before it's lost.
pub fn key_moment(message: Message, fate: Fate) -> Int {
  match fate {
    :heard(from, _) => from
    :cut(from, to, _, _) => max(from, to - 50)
    :dropped(at, _) => max(message.at, at - 50)
  }
}

test "a message that may jump the queue is listed first" {
  messages = [
    Message { track: :notice, at: 0, words: ["a"] },
    Message { track: :notice, at: 10, words: ["b"] },
    Message { track: :alert, at: 20, words: ["c"] },
  ]
  fates = [Fate.heard(0, 100), Fate.heard(200, 300), Fate.heard(100, 200)]
  rules = Rules { alert: :goes_next }
  expect snapshot_at(messages, fates, rules, 20) == Snapshot { speaking: 0, queue: [2, 1] }
  expect snapshot_at(messages, fates, rules, 200) == Snapshot { speaking: 1, past: [2, 0] }
}
