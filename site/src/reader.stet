// The simplified screen reader: one voice, and a queue of the messages that wait for it.
import ./message { Fate, Message }
import ./rules { Rules, Speed }

// Plays the messages through the reader, and returns the fate of each.
pub fn read_aloud(messages: [Message], rules: Rules, speed: Speed) -> List<Fate> {
  var reader = Reader { messages, rules, speed }
  for message in messages {
    reader.speak_until(message.at)
    reader.receive()
  }

  reader.speak_until(none)
  reader.fates.map(fate => fate else panic("the queue has been emptied"))
}

type Reader {
  messages: [Message],
  rules: Rules,
  speed: Speed,
  // There's one for each message that has arrived, and those that are none make up the queue. A
  // message counts as heard as soon as it starts, and that's corrected if it's cut off.
  fates: List<Fate?> = [],
  // The message that started last, and when the voice will be done with it.
  latest: Size? = none,
  free_at: Int = 0,
}

// Works through the queue up to and including the deadline, or to its end if there's none.
fn Reader.speak_until(edit self, deadline: Int?) {
  loop {
    if deadline is some(time) and time < @free_at { return }
    next = @next_in_line() else return
    from = max(@free_at, @messages[next].at)
    if @rules.skips_stale and @messages[next].is_stale(from) {
      @fates[next] = :dropped(from, :out_of_date)
    } else {
      @start(next, from)
    }
  }
}

// The oldest waiting message that may jump the queue, or else the oldest of all.
fn Reader.next_in_line(self) -> Size? {
  var oldest: Size? = none
  for index, fate in @fates {
    if fate is not none { continue }
    if @rules.manner(@messages[index].track) != :waits { return index }
    if oldest is none { oldest = index }
  }

  oldest
}

fn Reader.start(edit self, index: Size, from: Int) {
  @free_at = from + @messages[index].words.size * @speed.word_time()
  @fates[index] = :heard(from, @free_at)
  @latest = index
}

// Takes in the next message, at the time that it arrives.
fn Reader.receive(edit self) {
  index = @fates.size
  (track, now) = (@messages[index].track, @messages[index].at)
  if track == :notice and @is_queue_full() {
    @fates.push(:dropped(now, :queue_full))
    return
  }

  @fates.push(none)
  manner = @rules.manner(track)
  if manner == :clears { @clear_queue(index) }
  if manner.interrupts { @interrupt(index) }
}

fn Reader.is_queue_full(self) -> Bool {
  limit = @rules.queue_limit else return false
  var waiting = 0
  for index, fate in @fates {
    if fate is none and @messages[index].track == :notice { waiting += 1 }
  }

  waiting >= limit
}

fn Reader.clear_queue(edit self, by: Size) {
  for index in 0..by {
    if @fates[index] is none and not @rules.protects(@messages[index].track) {
      @fates[index] = :dropped(@messages[by].at, :cleared(by))
    }
  }
}

// Cuts off whatever is being spoken, unless it's protected, and starts the newcomer in its place.
fn Reader.interrupt(edit self, by: Size) {
  now = @messages[by].at
  current = @latest else return
  some(:heard(from, to)) = @fates[current] else return
  if to <= now or @rules.protects(@messages[current].track) { return }
  @fates[current] = :cut(from, now, (now - from) / @speed.word_time(), by)
  @free_at = now
  @start(by, now)
}
