// Decides the outcome of a message, or of one cue's words within it, and puts that into words.
import ./cue { Cue }
import ./form
import ./message { Cause, Fate, Message }
import ./rules { Speed }
import ./time_text { seconds }

// A message is late if it waited, and stale if the page had moved on by the time that it was read.
pub table Status | label: Str {
  heard          | "Heard"
  late           | "Heard late"
  stale          | "Heard stale"
  cut            | "Cut off"
  dropped        | "Dropped"
  unread         | "Never read"
}

pub data Outcome { status: Status, headline: Text, reason: Text }

pub table Staleness | reason: Str {
  focus_moved_on    | "the focus had already moved on"
  left_the_page     | "it had already left the page"
}

// Whether the page had already moved on when the reader began it, even if it was then cut off.
pub fn began_stale(message: Message, fate: Fate) -> Bool {
  fate.was_spoken() and message.is_stale(fate.start())
}

fn staleness_of_message(message: Message, fate: Fate) -> Staleness? {
  if not began_stale(message, fate) { return none }
  match message.track {
    :focus | :typing => :focus_moved_on
    :notice | :alert => :left_the_page
  }
}

// A reading that finishes a cue is stale if its message began stale, or else if the cue had left
// the page when its own first word began.
pub fn staleness_of_reading(message: Message, fate: Fate, cue: Cue, speed: Speed) -> Staleness? {
  if staleness_of_message(message, fate) is some(staleness) { return staleness }
  first_word_at = fate.start() + message.beats_before(cue.id) * speed.word_time()
  if form.has_left(cue, first_word_at) { :left_the_page } else { none }
}

// Whether the message got to the end of the words of the cue with this id.
pub fn finishes(message: Message, fate: Fate, cue: Int) -> Bool {
  match fate {
    :heard(_, _) => message.reads(cue)
    :cut(_, _, word, _) => message.passages.any(it => it.cue == cue and it.end <= word)
    :dropped(_, _) => false
  }
}

// A cue that the message finishes was heard, whatever became of the words after it. Any other
// shares the message's outcome.
pub fn outcome_of_reading(
  messages: [Message],
  index: Size,
  fate: Fate,
  cue: Cue,
  speed: Speed,
) -> Outcome {
  message = messages[index]
  if not finishes(message, fate, cue.id) { return outcome_of_message(messages, index, fate) }
  heard_in_full(fate.start() - message.at, staleness_of_reading(message, fate, cue, speed))
}

pub fn outcome_of_message(messages: [Message], index: Size, fate: Fate) -> Outcome {
  message = messages[index]
  staleness = staleness_of_message(message, fate)
  match fate {
    :heard(from, _) => heard_in_full(from - message.at, staleness)
    :cut(_, _, word, by) => Outcome {
      status: :cut,
      headline: "Cut off at “{message.bare_word(word)}”",
      reason: "word {word + 1} of {message.words.size}, by {mention(messages[by])}"
        + clause_about(staleness),
    }
    :dropped(_, cause) => labeled(:dropped, explain(messages, cause))
  }
}

fn heard_in_full(wait: Int, staleness: Staleness?) -> Outcome {
  status: Status = if staleness is not none { :stale } else if wait > 0 { :late } else { :heard }
  when = if wait == 0 { "at once" } else { "after waiting {seconds(wait)}" }
  labeled(status, "in full, {when}{clause_about(staleness)}")
}

// Only an update that's read only with its field, and so is tied, can have no reading.
pub fn never_read() -> Outcome { labeled(:unread, why_no_focus_move(true)) }

pub table why_no_focus_move(is_tied: Bool) -> Str {
  true  => "no focus move reaches its field while it’s on the page"
  false => "no focus move reads it, since it isn’t tied"
}

fn labeled(status: Status, take reason: Text) -> Outcome {
  Outcome { status, headline: status.label, reason }
}

fn clause_about(staleness: Staleness?) -> Text {
  if staleness is some(it) { "; {it.reason}" } else { "" }
}

fn explain(messages: [Message], cause: Cause) -> Text {
  match cause {
    :cleared(by) => "cleared from the queue by {mention(messages[by])}"
    :replaced(by) => "replaced by {mention(messages[by])}"
    :out_of_date => "skipped, since it was stale when its turn came"
    :queue_full => "turned away, since the queue was full"
  }
}

pub fn mention(message: Message) -> Text { "the {message.track.noun} at {seconds(message.at)}" }

pub data Count { lost: Int = 0, stale: Int = 0 }

// Echoes are counted apart, since quick typing cuts off nearly all of them.
pub data Tally { messages: Count = Count {}, echoes: Count = Count {} }

// Keys that aren't echoed have nothing to lose, so they aren't counted.
pub fn tally(messages: [Message], fates: [Fate]) -> Tally {
  var total = Tally {}
  for index, message in messages {
    if message.words.is_empty() { continue }
    edit count = if message.track == :typing { total.echoes } else { total.messages }
    if fates[index] is not :heard(_, _) { count.lost += 1 }
    if began_stale(message, fates[index]) { count.stale += 1 }
  }

  total
}
