import ./message { Track }
import ./plain_reader { Arrival, Rush, messages_from, parts_said, plain_fates, replacing, rushed }
import ./rules { QueueLimit }

fn say(track: Track, at: Int, text: Str, stale_at: Int? = none) -> Message {
  Message(track, at, text.words().list().map(word => Text(word)), stale_at: stale_at)
}

// At this speed each word takes 100 ms.
fn fates_of(messages: [Message], rules: Rules = Rules {}) -> List<Fate> {
  read_aloud(messages, rules, :fastest)
}

expect fates_of([]) == []

test "each digit takes a word's time, and so does each run of letters" {
  (word, length) = each(
    ("HDJ2123F", 600),
    ("£1,250.00", 600),
    ("amina.okafor@example.org", 400),
    ("follow-up", 200),
    ("don’t", 100),
    ("don't", 100),
    ("identification", 100),
    ("1,", 100),
    ("-", 100),
    ("e\u{301}te\u{301}", 100),
  )
  expect fates_of([say(:notice, 0, word)]) == [:heard(0, length)]
}

// Letters, marks and digits of several kinds, both apostrophes, and some that look like those.
const spellings = "aZß请ʼ\u{301}\u{93f}\u{20dd}07٣７'’‘-.,@£½²Ⅳ😀\u{200c}"

test "any word takes the time that the plain reader gives it" (picks: List<u8>) {
  characters = spellings.chars.list()
  word = picks.map(pick => "{characters[pick % characters.size]}").join("")
  message = Message(:notice, 0, [word])
  expect fates_of([message]) == [:heard(0, 100 * parts_said(word))]
}

test "notices wait for each other, in order" {
  messages = [say(:notice, 0, "a b c"), say(:notice, 50, "d"), say(:notice, 50, "e f")]
  expect fates_of(messages) == [:heard(0, 300), :heard(300, 400), :heard(400, 600)]
}

test "an alert behaves as its manner says" {
  messages = [say(:notice, 0, "a b c"), say(:notice, 50, "d"), say(:alert, 150, "e f")]
  cut = Fate.cut(0, 150, 1, 2)
  expect fates_of(messages, Rules { alert: :clears })
    == [cut, :dropped(150, :cleared(2)), :heard(150, 350)]
  expect fates_of(messages, Rules { alert: :cuts_in }) == [cut, :heard(350, 450), :heard(150, 350)]
  expect fates_of(messages, Rules { alert: :goes_next })
    == [:heard(0, 300), :heard(500, 600), :heard(300, 500)]
  expect fates_of(messages, Rules { alert: :waits })
    == [:heard(0, 300), :heard(300, 400), :heard(400, 600)]
}

test "a message that ends just as an alert arrives was heard" {
  expect fates_of([say(:notice, 0, "a b"), say(:alert, 200, "c")])[0] == :heard(0, 200)
  expect fates_of([say(:notice, 0, "a b"), say(:alert, 199, "c")])[0] == :cut(0, 199, 1, 1)
}

test "of two alerts at one instant, the first is cut off at its first word" {
  expect fates_of([say(:alert, 0, "a b"), say(:alert, 0, "c")])
    == [:cut(0, 0, 0, 1), :heard(0, 100)]
}

test "a key that isn't echoed still interrupts" {
  expect fates_of([say(:alert, 0, "a b c"), say(:typing, 200, "")])[0] == :cut(0, 200, 2, 1)
}

test "protected alerts are neither cut off nor cleared" {
  messages = [
    say(:alert, 0, "a b c"), say(:notice, 10, "d"), say(:alert, 20, "e"), say(:focus, 30, "f"),
  ]
  expect fates_of(messages, Rules { focus: :clears, protects_alerts: true })
    == [:heard(0, 300), :dropped(20, :cleared(2)), :heard(300, 400), :heard(400, 500)]
}

test "a stale message is skipped only if the rules say so" {
  messages = [
    say(:notice, 0, "a b c"),
    say(:notice, 10, "d", stale_at: 300),
    say(:notice, 20, "e", stale_at: 301),
  ]
  expect fates_of(messages)[1] == :heard(300, 400)
  expect fates_of(messages, Rules { skips_stale: true })
    == [:heard(0, 300), :dropped(300, :out_of_date), :heard(300, 400)]
}

test "a full queue turns away new notices, and nothing else" {
  messages = [
    say(:notice, 0, "a"), say(:notice, 0, "b"), say(:notice, 20, "c"), say(:alert, 30, "d"),
  ]
  expect fates_of(messages, Rules { alert: :waits, queue_limit: 1 })
    == [:heard(0, 100), :heard(100, 200), :dropped(20, :queue_full), :heard(200, 300)]
}

test "the queue holds just as many notices as its limit, besides the one being spoken" {
  limit = each(1..=5)
  fates = fates_of(List.filled(8, say(:notice, 0, "a")), Rules { queue_limit: QueueLimit(limit) })
  expect fates
    == List.filled_by(limit + 1, i => Fate.heard(i * 100, i * 100 + 100))
      + List.filled(7 - limit, Fate.dropped(0, :queue_full))
}

test "the reader agrees with a plain one at every speed" (arrivals: List<Arrival>, rules: Rules) {
  for speed in Speed.all {
    messages = messages_from(arrivals, speed)
    expect read_aloud(messages, rules, speed) == plain_fates(messages, rules, speed)
  }
}

test "the reader agrees with a plain one when notices pile up" (
  rushes: List<Rush>,
  drawn: Rules,
  speed: Speed,
) {
  messages = messages_from(rushed(rushes), speed)
  for rules in replacing(drawn) {
    expect read_aloud(messages, rules, speed) == plain_fates(messages, rules, speed)
  }
}
