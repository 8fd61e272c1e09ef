// The simplified screen reader: one voice, and a queue of the messages that wait for it.
import ./message { Fate, Message }
import ./promises {
  are_true_places, comes_before, gives_way, is_accounted_for, is_admitted_notice, is_ahead_of,
  is_in_time_order, is_last_admitted, is_protected, is_replacement, is_set_to, is_settled_notice,
  is_spoken_at, is_stale_by, last_notice_place, may_interrupt, may_jump, may_replace, notices_ahead,
  place_of, reaches_limit, stand_together, was_waiting_for,
}
import ./rules { Rules, Speed }
import ./timing

part proofs/reader

// Each message has a fate, and the place in the queue that it was given when it arrived.
pub data Run { key speed: Speed, fates: List<Fate>, places: List<Size> }

// Plays the messages through the reader.
pub fn read_aloud(messages: [Message], rules: Rules, speed: Speed) -> Run {
  proved require is_in_time_order(messages)
  claim terminates

  claim result.speed == speed and are_true_places(messages, result.fates, result.places)

  // Every message is heard in full, cut off at one of its own words, or dropped for a true cause.
  claim result.fates.size == messages.size
  claim every i in 0..result.fates.size {
    is_accounted_for(messages, rules, speed, i, result.fates[i])
  }

  // A notice is turned away exactly if as many as the limit were already waiting, and it replaces
  // none.
  claim every j in 0..result.fates.size {
    if is_settled_notice(messages, j) {
      (result.fates[j] is :dropped(_, :queue_full))
        == (reaches_limit(rules, notices_ahead(messages, result.fates, j))
          and not is_replacement(result.fates, j))
    }
  }

  // With the switch on, a notice replaces any earlier one that it finds waiting under its field.
  claim every j in 0..result.fates.size {
    every i in 0..j {
      if may_replace(messages, rules, i, j) and was_waiting_for(messages, result.fates[i], j) {
        result.fates[i] is :dropped(_, :replaced(by)) and by == j
      }
    }
  }

  // So two never wait together: the earlier has left the queue by the time that the later comes.
  claim every j in 0..result.fates.size {
    every i in 0..j {
      if may_replace(messages, rules, i, j) { result.fates[i].start() <= messages[j].at }
    }
  }

  // A notice is never given up for one that's then turned away.
  claim every fate in result.fates {
    if fate is :dropped(_, :replaced(by)) { is_admitted_notice(messages, result.fates, by) }
  }

  // Routine notices never cut off or clear another message, and they keep their order.
  claim every fate in result.fates {
    if fate is :cut(_, _, _, by) | :dropped(_, :cleared(by)) { messages[by].track != :notice }
  }

  claim every j in 0..result.fates.size {
    every i in 0..j {
      if messages[i].track == :notice and messages[j].track == :notice {
        comes_before(result.fates[i], result.fates[j])
      }
    }
  }

  // Nothing counts as heard while something else was being said over it.
  claim every j in 0..result.fates.size {
    every i in 0..j {
      comes_before(result.fates[i], result.fates[j])
        or comes_before(result.fates[j], result.fates[i])
    }
  }

  // Nothing is heard by ignoring an interruption or a clearing of the queue, unless it's protected.
  claim every i in 0..result.fates.size {
    every j in 0..result.fates.size { gives_way(messages, rules, i, result.fates[i], j) }
  }

  // If stale messages are skipped, one is only ever begun by cutting in as it arrives.
  claim every i in 0..result.fates.size {
    if rules.skips_stale
        and result.fates[i].was_spoken()
        and is_stale_by(messages[i], result.fates[i].start()) {
      may_interrupt(rules, messages[i]) and result.fates[i].start() == messages[i].at
    }
  }

  // Of two that were waiting together, the one behind isn't spoken until the one ahead is over.
  claim every j in 0..result.fates.size {
    every i in 0..result.fates.size {
      if is_ahead_of(messages, result.fates, rules, i, j)
          and result.fates[j].was_spoken()
          and max(messages[i].at, messages[j].at) < result.fates[j].start() {
        result.fates[i].end() <= result.fates[j].start()
      }
    }
  }

  // No message waits in silence, so none gets past an interruption by being begun late.
  claim every i in 0..result.fates.size {
    every time: Size {
      if messages[i].at <= time < result.fates[i].start() {
        any j in 0..result.fates.size { is_spoken_at(result.fates[j], time) }
      }
    }
  }

  // Nobody misses a protected alert that's still on the page.
  claim every i in 0..result.fates.size {
    if rules.protects_alerts and messages[i].track == :alert {
      result.fates[i] is :heard(_, _) or is_stale_by(messages[i], result.fates[i].start())
    }
  }

  var reader = Reader { messages, rules, speed }
  for index, message in messages {
    invariant reader.fates.size == index
    invariant if index > 0 { reader.is_no_later_than(messages[index - 1].at) }
    invariant reader.holds_the_queue_back() and reader.keeps_the_limit()

    // These two become the claims about interruptions and about the queue's order.
    invariant reader.has_given_way() and reader.has_kept_turns()
    invariant reader.has_never_idled()
    invariant reader.keeps_only_the_latest() and reader.has_true_places()

    spec before = reader
    reader.speak_until(message.at)
    proof places_are_still_true(before, reader)
    proof limit_is_still_kept(before, reader)
    reader.receive()
  }

  spec before = reader
  reader.speak_until(none)
  proof places_are_still_true(before, reader)
  proof limit_is_still_kept(before, reader)
  fates = reader.fates.map(fate => fate else panic("the queue has been emptied"))
  proof places_are_true(reader, fates, fates.size)
  Run { speed, fates, places: reader.places }
}

// A replacement stands in the queue just where the last notice admitted before it does. That's the
// one that it replaced, unless another has come between them.
pub proof fn a_replacement_takes_the_place(messages: [Message], rules: Rules, speed: Speed) {
  require is_in_time_order(messages)

  claim if read_aloud(messages, rules, speed) returns run {
    fates = run.fates
    every older, fate in fates {
      if fate is :dropped(_, :replaced(newer)) {
        every last in older..newer {
          if is_last_admitted(messages, fates, last, newer) {
            stand_together(messages, fates, rules, last, newer)
          }
        }
      }
    }
  }

  if read_aloud(messages, rules, speed) returns run {
    fates = run.fates
    prove every newer in 0..fates.size {
      every last in 0..newer {
        if is_replacement(fates, newer) and is_last_admitted(messages, fates, last, newer) {
          stand_together(messages, fates, rules, last, newer)
        }
      }
    } by {
      place_is_handed_on(messages, fates, last, newer)
    }
  }
}

type Reader {
  messages: [Message],
  rules: Rules,
  speed: Speed,
  // There's one for each message that has arrived, and those that are none make up the queue. A
  // message counts as heard as soon as it starts, and that's corrected if it's cut off.
  fates: List<Fate?> = [],
  // The queue goes by place, and those that share a place go in the order that they arrived.
  places: List<Size> = [],
  // The place of the last notice that was admitted to the queue.
  place_to_share: Size = 0,
  // The message that started last, and when the voice will be done with it.
  latest: Size? = none,
  free_at: Int = 0,
}
  claim is_in_time_order(@messages) and @fates.size <= @messages.size
  claim @places.size == @fates.size and @place_to_share <= max(@fates.size - 1, 0)
  claim every i, place in @places { place == i or (place < i and @messages[i].track == :notice) }
  claim every j in 0..@fates.size {
    if @fates[j] is none and @messages[j].track == :notice {
      @places[j] <= @place_to_share and every i in 0..j {
        if @fates[i] is none and @messages[i].track == :notice { @places[i] <= @places[j] }
      }
    }
  }
  claim every i in 0..@fates.size {
    if @fates[i] is some(fate) { is_accounted_for(@messages, @rules, @speed, i, fate) }
  }
  claim every i in 0..@fates.size {
    if @rules.skips_stale
        and @fates[i] is some(fate)
        and fate.was_spoken()
        and is_stale_by(@messages[i], fate.start()) {
      may_interrupt(@rules, @messages[i]) and fate.start() == @messages[i].at
    }
  }
  claim every fate in @fates {
    if fate is some(:dropped(_, :cleared(by) | :replaced(by))) { by < @fates.size }
  }
  claim every i in 0..@fates.size {
    if @fates[i] is some(fate) and fate.was_spoken() { fate.end() <= @free_at }
  }
  claim if @latest is some(latest) {
    latest < @fates.size
      and @fates[latest] is some(:heard(from, to))
      and to == @free_at
      and every i in 0..@fates.size {
        if i != latest and @fates[i] is some(fate) and fate.was_spoken() { fate.end() <= from }
      }
  }
  claim every j in 0..@fates.size {
    every i in 0..j {
      if @fates[i] is some(a) and @fates[j] is some(b) { comes_before(a, b) or comes_before(b, a) }
    }
  }
  claim every j in 0..@fates.size {
    every i in 0..j {
      if @messages[i].track == :notice
          and @messages[j].track == :notice
          and @fates[j] is some(b)
          and b.was_spoken() {
        @fates[i] is some(a) and comes_before(a, b)
      }
    }
  }

// Works through the queue up to and including the deadline, or to its end if there's none.
fn Reader.speak_until(edit self, deadline: Int?) {
  claim @messages == old @messages and @rules == old @rules and @speed == old @speed
  claim @fates.size == old @fates.size and @has_the_places_of(old self)
  claim if deadline is none {
    every fate in @fates { fate is not none }
  }

  claim if deadline is some(time) and (old self).is_no_later_than(time) { @is_no_later_than(time) }
  claim if deadline is some(time) and (every i in 0..@fates.size { @messages[i].at <= time }) {
    @has_caught_up(time)
  }

  claim if (old self).holds_the_queue_back() { @holds_the_queue_back() and @agrees_with(old self) }
  claim if (old self).has_given_way() { @has_given_way() }
  claim if (old self).has_kept_turns() { @has_kept_turns() }
  claim if (old self).keeps_only_the_latest() { @keeps_only_the_latest() }
  claim if (old self).has_given_way() and (old self).has_never_idled() { @has_never_idled() }

  loop {
    invariant @has_the_places_of(old self)
    invariant if (old self).has_given_way() and (old self).has_never_idled() { @has_never_idled() }
    invariant if (old self).has_given_way() { @has_given_way() }
    invariant if (old self).holds_the_queue_back() {
      @holds_the_queue_back() and @agrees_with(old self)
    }

    decreases @fates.count(fate => fate is none)

    next = @next_in_line() else return
    from = max(@free_at, @messages[next].at)
    if deadline is some(time) and time < from { return }
    if @rules.skips_stale and @messages[next].is_stale(from) {
      @fates[next] = :dropped(from, :out_of_date)
    } else {
      @start(next, from)
    }
  }
}

// The oldest waiting message that may jump the queue, or else the one in the first place.
fn Reader.next_in_line(self) -> Size? {
  claim if result is some(next) {
    @is_first_in_line(next)
  } else {
    every fate in @fates { fate is not none }
  }

  oldest = try @fates.find_where(fate => fate is none)
  var first = oldest
  for index in oldest..@fates.size {
    invariant oldest <= first <= index and first < @fates.size and @fates[first] is none
    invariant every i in 0..index {
      if @fates[i] is none {
        not may_jump(@rules, @messages[i])
          and (@places[first] < @places[i] or (@places[first] == @places[i] and first <= i))
      }
    }

    if @fates[index] is not none { continue }
    if @rules.manner(@messages[index].track) != :waits { return index }
    if @places[index] < @places[first] { first = index }
  }

  first
}

fn Reader.start(edit self, index: Size, from: Int) {
  proved require index < @fates.size and @fates[index] is none
  proved require from >= @free_at and from >= @messages[index].at
  proved require if @messages[index].track == :notice {
    every i in 0..index { @fates[i] is not none or @messages[i].track != :notice }
  }

  proved require if @rules.skips_stale and is_stale_by(@messages[index], from) {
    may_interrupt(@rules, @messages[index]) and from == @messages[index].at
  }

  claim if (old self).has_kept_turns()
      and (from == @messages[index].at or (old self).is_first_in_line(index)) {
    @has_kept_turns()
  }

  @free_at = from + @messages[index].beats * @speed.word_time()
  @fates[index] = :heard(from, @free_at)
  @latest = index
}

// Takes in the next message, at the time that it arrives.
fn Reader.receive(edit self) {
  proved require @fates.size < @messages.size and @is_no_later_than(@messages[@fates.size].at)
  proved require @has_caught_up(@messages[@fates.size].at)
    and @holds_the_queue_back()
    and @keeps_the_limit()
  proved require @has_given_way() and @has_kept_turns() and @has_never_idled()
  proved require @keeps_only_the_latest() and @has_true_places()
  claim @messages == old @messages and @rules == old @rules and @speed == old @speed
  claim @fates.size == old @fates.size + 1 and @is_no_later_than(@messages[old @fates.size].at)
  claim @holds_the_queue_back()
  claim @has_given_way()
  claim @has_kept_turns()
  claim @has_never_idled()
  claim @agrees_with(old self)
  claim @keeps_the_limit()
  claim @keeps_only_the_latest()
  claim @has_true_places()

  index = @fates.size
  (track, now) = (@messages[index].track, @messages[index].at)
  outdated = @outdated_by(index)
  is_turned_away = track == :notice and outdated is none and @is_queue_full()

  // A message's place is its own position, but a replacement shares that of the last notice to be
  // admitted. That's the older one's place, unless a notice that mustn't be passed is behind it.
  place = if outdated is none { index } else { @place_to_share }
  if track == :notice and not is_turned_away { @place_to_share = place }
  @places.push(place)
  @fates.push(if is_turned_away { :dropped(now, :queue_full) } else { none })

  if outdated is some(older) {
    // Since the older one is waiting, the voice is busy, and the newer one has to wait too.
    prove @free_at > now
    @fates[older] = :dropped(now, :replaced(index))
  }

  // Only a message with no words can interrupt and free the voice within one instant.
  prove @messages[index].words.is_empty() or @messages[index].beats > 0
  manner = @rules.manner(track)
  if manner == :clears { @clear_queue(index) }
  if manner.interrupts { @interrupt(index) }
}

// The waiting notice that the message at this position replaces, if there is one.
fn Reader.outdated_by(self, newer: Size) -> Size? {
  proved require newer == @fates.size and newer < @messages.size
  claim if result is some(older) {
    older < newer and @fates[older] is none and may_replace(@messages, @rules, older, newer)
  } else {
    every i in 0..newer {
      @fates[i] is not none or not may_replace(@messages, @rules, i, newer)
    }
  }

  if not @rules.keeps_latest_notice or @messages[newer].track != :notice { return none }
  field = try @messages[newer].field
  for index, fate in @fates {
    if fate is none and @messages[index].track == :notice and @messages[index].field == field {
      return index
    }
  }

  none
}

fn Reader.is_queue_full(self) -> Bool {
  claim result == reaches_limit(
    @rules,
    range_list(0, @fates.size).count(i => @fates[i] is none and @messages[i].track == :notice),
  )

  limit = @rules.queue_limit else return false
  var waiting = 0
  for index, fate in @fates {
    if fate is none and @messages[index].track == :notice { waiting += 1 }
  }

  waiting >= limit
}

fn Reader.clear_queue(edit self, by: Size) {
  proved require by < @fates.size and @rules.manner(@messages[by].track) == :clears
  claim @is_cleared_from(old self, by)

  for index in 0..by {
    if @fates[index] is none and not @rules.protects(@messages[index].track) {
      @fates[index] = :dropped(@messages[by].at, :cleared(by))
    }
  }
}

// Cuts off whatever is being spoken, unless it's protected, and starts the newcomer in its place.
fn Reader.interrupt(edit self, by: Size) {
  proved require by == @fates.size - 1 and @fates[by] is none
  proved require @rules.manner(@messages[by].track).interrupts
    and @is_no_later_than(@messages[by].at)

  now = @messages[by].at
  current = @latest else return
  some(:heard(from, to)) = @fates[current] else return
  if to <= now or @rules.protects(@messages[current].track) { return }
  word = timing.words_finished(@messages[current].words, (now - from) / @speed.word_time())
  @fates[current] = :cut(from, now, word, by)
  (@latest, @free_at) = (none, now)
  @start(by, now)
}
