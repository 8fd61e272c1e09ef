// What the reader is doing at one instant of a run.
import ./message { Fate, Message }
import ./promises { are_true_places, comes_before, is_ahead_of, is_in_time_order }
import ./reader { Run }
import ./rules { Rules, Speed }
import ./timing { beats_due }

// These are positions in the run's messages. The queue is in the order that it would be spoken, and
// the past begins with the most recent.
pub data Snapshot { speaking: Size? = none, queue: List<Size> = [], past: List<Size> = [] }

pub fn snapshot_at(messages: [Message], run: Run, rules: Rules, time: Int) -> Snapshot {
  // It shows the message that's being spoken, and silence only if there's none.
  claim if result.speaking is some(i) { stage_of(messages, run.fates, i, time) == :spoken }
  claim if result.speaking is none {
    every i in 0..messages.size { stage_of(messages, run.fates, i, time) != :spoken }
  }

  // It lists just those that are waiting, once each, in the order that the reader takes them.
  claim every i: Size {
    result.queue.has(i) == (stage_of(messages, run.fates, i, time) == :waiting)
  }

  claim if are_true_places(messages, run.fates, run.places) {
    every later in 0..result.queue.size {
      every earlier in 0..later {
        is_ahead_of(messages, run.fates, rules, result.queue[earlier], result.queue[later])
      }
    }
  }

  // It lists just those that are over, once each, with the latest first.
  claim every i: Size {
    result.past.count_of(i) == Int(stage_of(messages, run.fates, i, time) == :over)
  }

  claim every later in 0..result.past.size {
    every earlier in 0..later {
      run.fates[result.past[earlier]].end() >= run.fates[result.past[later]].end()
    }
  }

  var now = Snapshot {}
  for index, message in messages {
    invariant every later in 0..now.queue.size {
      now.queue[later] < index
        and every earlier in 0..later { now.queue[earlier] < now.queue[later] }
    }

    if message.at > time or message.words.is_empty() { continue }
    if time < run.fates[index].start() {
      now.queue.push(index)
    } else if time < run.fates[index].end() {
      now.speaking = index
    } else {
      now.past.push(index)
    }
  }

  now.queue.sort_by(index => (rules.manner(messages[index].track) == :waits, run.places[index]))
  now.past.sort_by(index => run.fates[index].end())
  now.past.reverse()
  now
}

spec type Stage = unseen | waiting | spoken | over

// Where the message at this position has got to. A key that isn't echoed is never shown.
spec fn stage_of(messages: [Message], fates: [Fate], index: Int, time: Int) -> Stage {
  (some(message), some(fate)) = (messages.get(index), fates.get(index)) else return :unseen
  if message.words.is_empty() or time < message.at { return :unseen }
  match fate {
    :heard(from, to) | :cut(from, to, _, _) => if time < from {
      :waiting
    } else if time < to {
      :spoken
    } else {
      :over
    }
    :dropped(at, _) => if time < at { :waiting } else { :over }
  }
}

pub type WordState = said | saying | to_come | never_said

// The state of each word, in a message that's being spoken.
pub fn word_states(message: Message, fate: Fate, word_time: Int, time: Int) -> List<WordState> {
  claim result.size == message.words.size
  claim if word_time > 0 and fate.start() <= time {
    every position, state in result {
      begins = fate.start() + beats_due(message.words[..position]) * word_time
      ends = fate.start() + beats_due(message.words[..position + 1]) * word_time
      match state {
        :said => ends <= time
        :saying => begins <= time < ends
        :to_come => time < begins and if fate is :cut(_, _, word, _) { position < word }
        :never_said => time < begins and fate is :cut(_, _, word, _) and position >= word
      }
    }
  }

  current = word_reached(message, fate, word_time, time)
  List.filled_by(message.words.size, position => {
    if position < current { return :said }
    if position == current { return :saying }
    if fate is :cut(_, _, word, _) and position >= word { :never_said } else { :to_come }
  })
}

// The position of the first word that isn't finished by this time.
fn word_reached(message: Message, fate: Fate, word_time: Int, time: Int) -> Size {
  timing.words_finished(message.words, (time - fate.start()) / word_time)
}

// What's shown of a real run doesn't mislead.
pub proof fn scrubbing_matches_the_run(messages: [Message], rules: Rules, speed: Speed, time: Int) {
  require is_in_time_order(messages)

  claim if reader.read_aloud(messages, rules, speed) returns run {
    fates = run.fates
    if snapshot_at(messages, run, rules, time) returns now {
      // No other message is being spoken, and the queue is spoken from the top down.
      (every i in 0..messages.size {
        if stage_of(messages, fates, i, time) == :spoken { now.speaking == i }
      })
        and every later in 0..now.queue.size {
          every earlier in 0..later {
            is_ahead_of(messages, fates, rules, now.queue[earlier], now.queue[later])
              and comes_before(fates[now.queue[earlier]], fates[now.queue[later]])
          }
        }
    }
  }

  // One of the message's own words is being said, and no word that's lost is ever shown as said.
  claim if reader.read_aloud(messages, rules, speed) returns run {
    fates = run.fates
    every i in 0..messages.size {
      if stage_of(messages, fates, i, time) == :spoken {
        shows_words_truly(messages[i], fates[i], speed.word_time(), time)
      }
    }
  }
}

spec fn shows_words_truly(message: Message, fate: Fate, word_time: Int, time: Int) -> Bool {
  require 0 < word_time <= 60_000 and Int.min_value() <= time <= Int.max_value()

  if word_states(message, fate, word_time, time) returns states {
    current = word_reached(message, fate, word_time, time)
    current < message.words.size and every position, state in states {
      (state == :saying) == (position == current)
        and if fate is :cut(_, _, word, _) and position >= word { state is :saying | :never_said }
    }
  }
}

// A cut names the word that scrubbing shows in the millisecond before it, or else the next, if that
// one has just had all its time.
pub proof fn a_cut_names_the_word_on_show(messages: [Message], rules: Rules, speed: Speed) {
  require is_in_time_order(messages)

  claim if reader.read_aloud(messages, rules, speed) returns run {
    fates = run.fates
    every i, message in messages {
      if fates[i] is :cut(from, to, word, _) and from < to {
        if word_states(message, fates[i], speed.word_time(), to - 1) returns states {
          if to == from + beats_due(message.words[..word]) * speed.word_time() {
            word > 0 and states[word - 1] == :saying
          } else {
            states[word] == :saying
          }
        }
      }
    }
  }
}

// The words that have yet to be finished, and will be, in a message that's being spoken.
pub fn words_left(message: Message, fate: Fate, word_time: Int, time: Int) -> Text {
  first = word_reached(message, fate, word_time, time)
  end = word_reached(message, fate, word_time, fate.end())
  message.words[first..end].join(" ")
}

// The best time to look at a message: as it begins if it's heard, or else just before it's lost.
pub fn key_moment(message: Message, fate: Fate) -> Int {
  match fate {
    :heard(from, _) => from
    :cut(from, to, _, _) => max(from, to - 50)
    :dropped(at, _) => max(message.at, at - 50)
  }
}
