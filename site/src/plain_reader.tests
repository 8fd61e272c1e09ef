// A plain screen reader to compare the real one with. It has a real queue, and moves through time a
// tick at a time, counting off words as it finishes them. It calls none of the real one's code.
import unicode
import ./message { Fate, Message, Track }
import ./rules { Manner, Rules, Speed }

// Every message has to arrive on a tick.
pub const tick = 50

pub table ticks_a_word(speed: Speed) -> Int {
  :slowest => 10
  :slow    => 8
  :usual   => 6
  :brisk   => 4
  :fast    => 3
  :fastest => 2
}

// Writes the word out as it's said, with spaces round each digit, and counts the parts.
pub fn parts_said(word: Str) -> Int {
  var said = ""
  for character in word.replace("'", "").replace("’", "").chars {
    category = unicode.category(character).label
    if category[0] is 'L' | 'M' {
      said.push_char(character)
    } else {
      said.add(if category == "Nd" { " {character} " } else { " " })
    }
  }

  max(1, said.words().list().size)
}

fn manner_of(rules: Rules, track: Track) -> Manner {
  if track == :focus { return rules.focus }
  if track == :typing { return rules.typing }
  if track == :alert { return rules.alert }
  :waits
}

pub data Speech { index: Size, from: Int, words_done: Int = 0, ticks_into_word: Int = 0 }

// How things stood at a tick, once all that was due had happened.
pub data Glimpse { time: Int, speech: Speech?, queue: List<Size>, finished: List<Int> }
pub data PlainRun { fates: List<Fate>, glimpses: List<Glimpse> }

type PlainReader {
  messages: List<Message>,
  rules: Rules,
  queue: List<Size> = [],
  speech: Speech? = none,
  fates: Map<Int, Fate> = Map(),
}

fn PlainReader.carry_on(edit self, now: Int) {
  loop {
    if @speech is some(speech) {
      if speech.words_done < @messages[speech.index].words.size { return }
      @fates[speech.index] = :heard(speech.from, now)
      @speech = none
    }

    if @queue.is_empty() { return }
    index = @queue.remove(0)
    if @rules.skips_stale and (@messages[index].stale_at else (now + 1)) <= now {
      @fates[index] = :dropped(now, :out_of_date)
    } else {
      @speech = Speech { index, from: now }
    }
  }
}

fn PlainReader.arrive(edit self, index: Size, now: Int) {
  (tracks, rules) = (@messages.map(message => message.track), @rules)
  if rules.keeps_latest_notice
      and tracks[index] == :notice
      and @messages[index].field is some(field) {
    for position, other in copy @queue {
      if tracks[other] != :notice or @messages[other].field != field { continue }
      @fates[other] = :dropped(now, :replaced(index))
      _ = @queue.remove(position)

      // It takes the older one's place, but notices keep their order.
      behind_notices = (@queue.find_last_where(it => tracks[it] == :notice) else -1) + 1
      @queue.insert(max(position, behind_notices), index)
      return
    }
  }

  notices = @queue.count(other => tracks[other] == :notice)
  if tracks[index] == :notice and rules.queue_limit is some(limit) and notices == limit {
    @fates[index] = :dropped(now, :queue_full)
    return
  }

  manner = manner_of(rules, tracks[index])
  is_safe = tracks.map(track => track == :alert and rules.protects_alerts)
  if manner == :clears {
    for other in @queue.filter(it => not is_safe[it]) {
      @fates[other] = :dropped(now, :cleared(index))
    }

    @queue.retain(other => is_safe[other])
  }

  if manner is :clears | :cuts_in and @speech is some(speech) and not is_safe[speech.index] {
    @fates[speech.index] = :cut(speech.from, now, speech.words_done, index)
    @speech = Speech { index, from: now }
  } else if manner == :waits {
    @queue.push(index)
  } else {
    @queue.insert(@queue.count(other => manner_of(rules, tracks[other]) != :waits), index)
  }
}

pub fn plain_fates(messages: [Message], rules: Rules, speed: Speed) -> List<Fate> {
  plain_run(messages, rules, speed).fates
}

pub fn plain_run(messages: [Message], rules: Rules, speed: Speed) -> PlainRun {
  var glimpses = List<Glimpse>()
  var reader = PlainReader { messages, rules }, now = messages.first()?.at else 0
  while reader.fates.size < messages.size {
    if edit reader.speech is some(speech) {
      speech.ticks_into_word += 1
      word = messages[speech.index].words[speech.words_done]
      if speech.ticks_into_word == parts_said(word) * ticks_a_word(speed) {
        speech.words_done += 1
        speech.ticks_into_word = 0
      }
    }

    reader.carry_on(now)
    for index, message in messages {
      if message.at != now { continue }
      reader.arrive(index, now)
      reader.carry_on(now)
    }

    glimpses.push(Glimpse {
      time: now,
      speech: reader.speech,
      queue: reader.queue,
      finished: reader.fates.keys(),
    })

    now += tick
  }

  PlainRun { fates: List.filled_by(messages.size, index => reader.fates[index]), glimpses }
}
