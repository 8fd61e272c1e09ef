// What the reader's claims mean. Nothing here is built, and the reader's code doesn't call it. The
// settings are spelled out afresh, so that a slip in one of the reader's helpers can't hide itself.
import ./message { Fate, Message, Track }
import ./rules { Manner, Rules, Speed }
import ./timing { beats_due }

// Whether the designer chose this manner for the track. There's no choice for routine notices.
pub spec fn is_set_to(rules: Rules, track: Track, manner: Manner) -> Bool {
  (track == :focus and rules.focus == manner)
    or (track == :typing and rules.typing == manner)
    or (track == :alert and rules.alert == manner)
}

pub spec fn may_interrupt(rules: Rules, message: Message) -> Bool {
  is_set_to(rules, message.track, :clears) or is_set_to(rules, message.track, :cuts_in)
}

pub spec fn is_protected(rules: Rules, message: Message) -> Bool {
  message.track == :alert and rules.protects_alerts
}

pub spec fn is_stale_by(message: Message, time: Int) -> Bool {
  message.stale_at is some(stale_at) and time >= stale_at
}

pub spec fn is_in_time_order(messages: [Message]) -> Bool {
  every later in 0..messages.size {
    every earlier in 0..later { messages[earlier].at <= messages[later].at }
  }
}

// Whether a fate is a true account of the message at this position.
pub spec fn is_accounted_for(
  messages: [Message],
  rules: Rules,
  speed: Speed,
  index: Size,
  fate: Fate,
) -> Bool {
  message = messages.get(index) else return false
  pace = speed.word_time()
  fate.start() >= message.at and match fate {
    :heard(from, to) => to == from + beats_due(message.words) * pace
    :cut(from, to, word, by) => 0 <= word < message.words.size
      and from + beats_due(message.words[..word]) * pace <= to
      and to < from + beats_due(message.words[..word + 1]) * pace
      and could_displace(messages, rules, index, by, to)
    :dropped(at, :cleared(by)) => could_displace(messages, rules, index, by, at)
      and is_set_to(rules, messages[by].track, :clears)
    :dropped(at, :replaced(by)) => may_replace(messages, rules, index, by) and at == messages[by].at
    :dropped(at, :out_of_date) => rules.skips_stale and is_stale_by(message, at)
    :dropped(at, :queue_full) =>
      rules.queue_limit is not none and message.track == :notice and at == message.at
  }
}

// The message that gets the blame came later, at that very time, and was allowed to interrupt.
spec fn could_displace(
  messages: [Message],
  rules: Rules,
  index: Size,
  by: Size,
  time: Int,
) -> Bool {
  index < by < messages.size
    and messages[by].at == time
    and may_interrupt(rules, messages[by])
    and not is_protected(rules, messages[index])
}

// Whether the switch is on, and these are an earlier and a later routine notice under one field.
pub spec fn may_replace(messages: [Message], rules: Rules, older: Int, newer: Int) -> Bool {
  rules.keeps_latest_notice
    and 0 <= older < newer < messages.size
    and messages[older].track == :notice
    and messages[newer].track == :notice
    and messages[older].field is not none
    and messages[older].field == messages[newer].field
}

// If both were spoken, the first was over before the second began.
pub spec fn comes_before(first: Fate, second: Fate) -> Bool {
  not first.was_spoken() or not second.was_spoken() or first.end() <= second.start()
}

// Whether a message with this fate was in the queue when the one at a later position arrived.
pub spec fn was_waiting_for(messages: [Message], fate: Fate, later: Int) -> Bool {
  arrival = messages.get(later) else return false
  match fate {
    :dropped(_, :cleared(by)) => by > later
    :dropped(_, :replaced(by)) => by >= later
    else => fate.start() > arrival.at
  }
}

// How many routine notices were in the queue when the message at this position arrived.
pub spec fn notices_ahead(messages: [Message], fates: [Fate], index: Int) -> Int {
  require 0 <= index <= fates.size and index <= messages.size

  range_list(0, index)
    .count(i => messages[i].track == :notice and was_waiting_for(messages, fates[i], index))
}

pub spec fn reaches_limit(rules: Rules, waiting: Int) -> Bool {
  rules.queue_limit is some(limit) and waiting >= limit
}

// A notice that no wordless message follows within its instant. Such a message could interrupt and
// let the queue move on at once, and the fates then wouldn't show what the notice had found there.
pub spec fn is_settled_notice(messages: [Message], index: Int) -> Bool {
  notice = messages.get(index) else return false
  notice.track == :notice and every later in index + 1..messages.size {
    messages[later].at > notice.at or not messages[later].words.is_empty()
  }
}

// Whether a message gave way to the one at position `by`, as far as the rules say that it must.
pub spec fn gives_way(messages: [Message], rules: Rules, index: Int, fate: Fate, by: Int) -> Bool {
  (some(message), some(arrival)) = (messages.get(index), messages.get(by)) else return false
  talks_through = may_interrupt(rules, arrival) and fate.start() < arrival.at < fate.end()
  outlasts_clearing =
    is_set_to(rules, arrival.track, :clears) and index < by and fate.start() > arrival.at
  is_protected(rules, message) or not (talks_through or outlasts_clearing)
}

pub spec fn may_jump(rules: Rules, message: Message) -> Bool {
  may_interrupt(rules, message) or is_set_to(rules, message.track, :goes_next)
}

// Whether the message at this position replaced another.
pub spec fn is_replacement(fates: [Fate], index: Int) -> Bool {
  any fate in fates { fate is :dropped(_, :replaced(by)) and by == index }
}

// Whether the message at this position is a routine notice that wasn't turned away.
pub spec fn is_admitted_notice(messages: [Message], fates: [Fate], index: Int) -> Bool {
  (some(message), some(fate)) = (messages.get(index), fates.get(index)) else return false
  message.track == :notice and fate is not :dropped(_, :queue_full)
}

// Whether the notice at position `last` is the last to be admitted before position `index`.
pub spec fn is_last_admitted(messages: [Message], fates: [Fate], last: Int, index: Int) -> Bool {
  last < index
    and is_admitted_notice(messages, fates, last)
    and every k in last + 1..index { not is_admitted_notice(messages, fates, k) }
}

// A message's place in the queue is its own position. But a replacement shares the place of the
// last notice that was admitted before it.
pub spec fn place_of(messages: [Message], fates: [Fate], index: Int) -> Int {
  opaque
  if is_replacement(fates, index) { last_notice_place(messages, fates, index) } else { index }
}

// The place of the last notice to be admitted before this position. A replacement only shares an
// earlier notice's place, so this looks past it.
pub spec fn last_notice_place(messages: [Message], fates: [Fate], index: Int) -> Int {
  claim result == 0 or (result < index and is_admitted_notice(messages, fates, result))

  if index <= 0 { return 0 }
  if is_admitted_notice(messages, fates, index - 1) and not is_replacement(fates, index - 1) {
    index - 1
  } else {
    last_notice_place(messages, fates, index - 1)
  }
}

pub spec fn are_true_places(messages: [Message], fates: [Fate], places: [Size]) -> Bool {
  places.size == messages.size
    and every i, place in places { place == place_of(messages, fates, i) }
}

// The queue's order: those that may jump it come first, and otherwise it goes by place. Within a
// place it's first come, first served.
pub spec fn is_ahead_of(
  messages: [Message],
  fates: [Fate],
  rules: Rules,
  first: Int,
  second: Int,
) -> Bool {
  (some(a), some(b)) = (messages.get(first), messages.get(second)) else return false
  if may_jump(rules, a) != may_jump(rules, b) { return may_jump(rules, a) }
  (here, there) = (place_of(messages, fates, first), place_of(messages, fates, second))
  here < there or (here == there and first < second)
}

// Whether two notices are ahead of just the same focus moves, keys and alerts.
pub spec fn stand_together(
  messages: [Message],
  fates: [Fate],
  rules: Rules,
  first: Int,
  second: Int,
) -> Bool {
  every other, message in messages {
    if message.track != :notice {
      is_ahead_of(messages, fates, rules, first, other)
        == is_ahead_of(messages, fates, rules, second, other)
    }
  }
}

// Whether words of a message with this fate are being said at that time.
pub spec fn is_spoken_at(fate: Fate, time: Int) -> Bool {
  fate.was_spoken() and fate.start() <= time < fate.end()
}
