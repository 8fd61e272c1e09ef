// Puts a message's fate into words.
import ./message { Cause, Fate, Message }

// A message is late if it waited, and stale if the page had moved on by the time that it was read.
pub table Status | label: Str    | is_lost: Bool {
  heard          | "Heard"       | false
  late           | "Heard late"  | false
  stale          | "Heard stale" | false
  cut            | "Cut off"     | true
  dropped        | "Dropped"     | true
  unread         | "Never read"  | true
}

pub fn status_of(message: Message, fate: Fate) -> Status {
  match fate {
    :heard(from, _) if message.is_stale(from) => :stale
    :heard(from, _) => if from > message.at { :late } else { :heard }
    :cut(_, _, _, _) => :cut
    :dropped(_, _) => :dropped
  }
}

// Whether the page had already moved on when the reader began it, even if it was then cut off.
pub fn began_stale(message: Message, fate: Fate) -> Bool {
  fate.was_spoken() and message.is_stale(fate.start())
}

pub data Outcome { status: Status, headline: Text, reason: Text }

pub fn outcome_of(messages: [Message], index: Size, fate: Fate) -> Outcome {
  message = messages[index]
  status = status_of(message, fate)
  wait = fate.start() - message.at
  (headline, reason) = match fate {
    :heard(_, _) => (
      Text(status.label),
      if wait == 0 { "in full, at once" } else { "in full, after waiting {seconds(wait)}" },
    )
    :cut(_, _, word, by) => (
      "Cut off at “{message.bare_word(word)}”",
      "word {word + 1} of {message.words.size}, by {mention(messages[by])}",
    )
    :dropped(_, cause) => (Text(status.label), explain(messages, cause))
  }

  staleness = if began_stale(message, fate) { "; {why_stale(message)}" } else { "" }
  Outcome { status, headline, reason: reason + staleness }
}

fn explain(messages: [Message], cause: Cause) -> Text {
  match cause {
    :cleared(by) => "cleared from the queue by {mention(messages[by])}"
    :replaced(by) => "replaced by {mention(messages[by])}"
    :out_of_date => "skipped, since it was stale when its turn came"
    :queue_full => "turned away, since the queue was full"
  }
}

pub fn mention(message: Message) -> Text { "the {message.track.noun} at {seconds(message.at)}" }

fn why_stale(message: Message) -> Str {
  match message.track {
    :focus | :typing => "the focus had already moved on"
    :notice | :alert => "it had already left the page"
  }
}

// A time that isn't negative, with as many decimal places as it needs, as in "2.45 s".
pub fn seconds(time: Int) -> Text {
  var fraction = (time % 1000).zero_pad(3)
  while fraction.ends_with("0") { fraction.truncate(fraction.size - 1) }
  if fraction.is_empty() { "{time / 1000} s" } else { "{time / 1000}.{fraction} s" }
}

expect [0, 50, 2450, 6300, 10_000].map(seconds) == ["0 s", "0.05 s", "2.45 s", "6.3 s", "10 s"]

pub data Count { lost: Int = 0, stale: Int = 0 }

// Echoes are counted apart, since quick typing cuts off nearly all of them.
pub data Tally { messages: Count = Count {}, echoes: Count = Count {} }

// Keys that aren't echoed have nothing to lose, so they aren't counted.
pub fn tally(messages: [Message], fates: [Fate]) -> Tally {
  var total = Tally {}
  for index, message in messages {
    if message.words.is_empty() { continue }
    edit count = if message.track == :typing { total.echoes } else { total.messages }
    if status_of(message, fates[index]).is_lost { count.lost += 1 }
    if began_stale(message, fates[index]) { count.stale += 1 }
  }

  total
}
