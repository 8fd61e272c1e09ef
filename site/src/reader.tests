import ./message { Track }

fn say(track: Track, at: Int, text: Str, stale_at: Int? = none) -> Message {
  Message { track, at, words: text.words().list().map(word => Text(word)), stale_at }
}

// At this speed each word takes 100 ms.
fn fates_of(messages: [Message], rules: Rules = Rules {}) -> List<Fate> {
  read_aloud(messages, rules, :fastest)
}

expect fates_of([]) == []

test "notices wait for each other, in order" {
  messages = [say(:notice, 0, "a b c"), say(:notice, 50, "d"), say(:notice, 50, "e f")]
  expect fates_of(messages) == [:heard(0, 300), :heard(300, 400), :heard(400, 600)]
}

test "an alert behaves as its manner says" {
  messages = [say(:notice, 0, "a b c"), say(:notice, 50, "d"), say(:alert, 150, "e f")]
  cut = Fate.cut(0, 150, 1, 2)
  expect fates_of(messages, Rules { alert: :clears })
    == [cut, :dropped(150, :cleared(2)), :heard(150, 350)]
  expect fates_of(messages, Rules { alert: :cuts_in }) == [cut, :heard(350, 450), :heard(150, 350)]
  expect fates_of(messages, Rules { alert: :goes_next })
    == [:heard(0, 300), :heard(500, 600), :heard(300, 500)]
  expect fates_of(messages, Rules { alert: :waits })
    == [:heard(0, 300), :heard(300, 400), :heard(400, 600)]
}

test "a message that ends just as an alert arrives was heard" {
  expect fates_of([say(:notice, 0, "a b"), say(:alert, 200, "c")])[0] == :heard(0, 200)
  expect fates_of([say(:notice, 0, "a b"), say(:alert, 199, "c")])[0] == :cut(0, 199, 1, 1)
}

test "of two alerts at one instant, the first is cut off at its first word" {
  expect fates_of([say(:alert, 0, "a b"), say(:alert, 0, "c")])
    == [:cut(0, 0, 0, 1), :heard(0, 100)]
}

test "a key that isn't echoed still interrupts" {
  expect fates_of([say(:alert, 0, "a b c"), say(:typing, 200, "")])[0] == :cut(0, 200, 2, 1)
}

test "protected alerts are neither cut off nor cleared" {
  messages = [
    say(:alert, 0, "a b c"), say(:notice, 10, "d"), say(:alert, 20, "e"), say(:focus, 30, "f"),
  ]
  expect fates_of(messages, Rules { focus: :clears, protects_alerts: true })
    == [:heard(0, 300), :dropped(20, :cleared(2)), :heard(300, 400), :heard(400, 500)]
}

test "a stale message is skipped only if the rules say so" {
  messages = [
    say(:notice, 0, "a b c"),
    say(:notice, 10, "d", stale_at: 300),
    say(:notice, 20, "e", stale_at: 301),
  ]
  expect fates_of(messages)[1] == :heard(300, 400)
  expect fates_of(messages, Rules { skips_stale: true })
    == [:heard(0, 300), :dropped(300, :out_of_date), :heard(300, 400)]
}

test "a full queue turns away new notices, and nothing else" {
  messages = [
    say(:notice, 0, "a"), say(:notice, 0, "b"), say(:notice, 20, "c"), say(:alert, 30, "d"),
  ]
  expect fates_of(messages, Rules { alert: :waits, queue_limit: 1 })
    == [:heard(0, 100), :heard(100, 200), :dropped(20, :queue_full), :heard(200, 300)]
}

// The rest of this file compares the reader with a plain one that has a real queue, and that moves
// through time a tick at a time, counting off words as it finishes them.
const tick = 50

type Few = Int where 0 <= it <= 5
data Arrival { track: Track, ticks_later: Few, words: Few, ticks_on_page: Few? }
data Speech { index: Size, from: Int, words_done: Int = 0 }

type PlainReader {
  messages: List<Message>,
  rules: Rules,
  queue: List<Size> = [],
  speech: Speech? = none,
  fates: Map<Int, Fate> = Map(),
}

fn PlainReader.carry_on(edit self, now: Int) {
  loop {
    if @speech is some(speech) {
      if speech.words_done < @messages[speech.index].words.size { return }
      @fates[speech.index] = :heard(speech.from, now)
      @speech = none
    }

    if @queue.is_empty() { return }
    index = @queue.remove(0)
    if @rules.skips_stale and (@messages[index].stale_at else (now + 1)) <= now {
      @fates[index] = :dropped(now, :out_of_date)
    } else {
      @speech = Speech { index, from: now }
    }
  }
}

fn PlainReader.arrive(edit self, index: Size, now: Int) {
  (tracks, rules) = (@messages.map(message => message.track), @rules)
  notices = @queue.count(other => tracks[other] == :notice)
  if tracks[index] == :notice and rules.queue_limit is some(limit) and notices == limit {
    @fates[index] = :dropped(now, :queue_full)
    return
  }

  manner = rules.manner(tracks[index])
  is_safe = tracks.map(track => track == :alert and rules.protects_alerts)
  if manner == :clears {
    for other in @queue.filter(it => not is_safe[it]) {
      @fates[other] = :dropped(now, :cleared(index))
    }

    @queue.retain(other => is_safe[other])
  }

  if manner is :clears | :cuts_in and @speech is some(speech) and not is_safe[speech.index] {
    @fates[speech.index] = :cut(speech.from, now, speech.words_done, index)
    @speech = Speech { index, from: now }
  } else if manner == :waits {
    @queue.push(index)
  } else {
    @queue.insert(@queue.count(other => rules.manner(tracks[other]) != :waits), index)
  }
}

fn plain_fates(messages: [Message], rules: Rules) -> List<Fate> {
  var reader = PlainReader { messages, rules }, now = 0
  while reader.fates.size < messages.size {
    if edit reader.speech is some(speech) and (now - speech.from) % 100 == 0 {
      speech.words_done += 1
    }

    reader.carry_on(now)
    for index, message in messages {
      if message.at != now { continue }
      reader.arrive(index, now)
      reader.carry_on(now)
    }

    now += tick
  }

  List.filled_by(messages.size, index => reader.fates[index])
}

test "the reader agrees with a plain one" (arrivals: List<Arrival>, rules: Rules) {
  var messages = List<Message>(), at = 0
  for arrival in arrivals {
    at += arrival.ticks_later * tick
    stale_at = arrival.ticks_on_page.map(ticks => at + ticks * tick)
    messages.push(say(arrival.track, at, "word ".repeat(arrival.words), stale_at: stale_at))
  }

  expect fates_of(messages, rules) == plain_fates(messages, rules)
}
