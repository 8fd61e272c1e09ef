// What holds of the reader between one arrival and the next.
part of reader

// Whether all that has left the queue had left it by this time.
spec fn Reader.is_no_later_than(self, time: Int) -> Bool {
  every fate in @fates {
    if fate is some(known) { known.start() <= time }
  }
}

// Whether the voice is busy past this time, or else has nothing left to say.
spec fn Reader.has_caught_up(self, time: Int) -> Bool {
  every fate in @fates { fate is not none or @free_at > time }
}

// Whether the message at one position found an earlier one waiting, and that was a notice.
spec fn Reader.found_notice(self, later: Int, earlier: Int) -> Bool {
  0 <= earlier < @fates.size
    and earlier < @messages.size
    and @messages[earlier].track == :notice
    and if @fates[earlier] is some(fate) { was_waiting_for(@messages, fate, later) }
}

spec fn Reader.notices_found_by(self, later: Int) -> Int {
  range_list(0, later).count(earlier => @found_notice(later, earlier))
}

// What an arrival found waiting can't be spoken until after that instant.
spec fn Reader.holds_the_queue_back(self) -> Bool {
  every j in 0..@fates.size {
    every i in 0..j {
      if @fates[i] is none and is_settled_notice(@messages, j) { @free_at > @messages[j].at }
    }
  }
}

// Each notice so far was turned away exactly if it found the queue full.
spec fn Reader.keeps_the_limit(self) -> Bool {
  every j in 0..@fates.size {
    if is_settled_notice(@messages, j) {
      (@fates[j] is some(:dropped(_, :queue_full))) == reaches_limit(@rules, @notices_found_by(j))
    }
  }
}

// Whether this later state agrees on what each arrival found waiting, and on which were turned
// away.
spec fn Reader.agrees_with(self, before: Reader) -> Bool {
  @messages == before.messages
    and @rules == before.rules
    and @fates.size >= before.fates.size
    and every j in 0..before.fates.size {
      (@fates[j] is some(:dropped(_, :queue_full)))
          == (before.fates[j] is some(:dropped(_, :queue_full)))
        and if is_settled_notice(@messages, j) {
          every i in 0..j { @found_notice(j, i) == before.found_notice(j, i) }
        }
    }
}

proof fn limit_is_still_kept(before: Reader, after: Reader) {
  require before.keeps_the_limit() and after.agrees_with(before)
  claim every j in 0..before.fates.size {
    if is_settled_notice(after.messages, j) {
      (after.fates[j] is some(:dropped(_, :queue_full)))
        == reaches_limit(after.rules, after.notices_found_by(j))
    }
  }
}

// What's still waiting hasn't missed a turn, and has been through no clearing unless it's
// protected. Once anything has been spoken, there's a latest message for an interruption to find.
spec fn Reader.has_given_way(self) -> Bool {
  every i in 0..@fates.size {
    every j in 0..@fates.size {
      if @fates[i] is some(fate) {
        gives_way(@messages, @rules, i, fate, j) and if fate.was_spoken() { @latest is not none }
      } else if i < j {
        @free_at >= @messages[j].at
          and (is_protected(@rules, @messages[i])
            or not is_set_to(@rules, @messages[j].track, :clears))
      }
    }
  }
}

// Nothing has been spoken out of turn, and nothing has left the queue ahead of the voice.
spec fn Reader.has_kept_turns(self) -> Bool {
  (every i in 0..@fates.size {
    if @fates[i] is some(fate) { fate.end() <= max(@free_at, @messages[i].at) }
  })
    and every j in 0..@fates.size {
      every i in 0..@fates.size {
        if @fates[j] is some(b)
            and b.was_spoken()
            and is_ahead_of(@messages, @rules, i, j)
            and max(@messages[i].at, @messages[j].at) < b.start() {
          @fates[i] is some(a) and a.end() <= b.start()
        }
      }
    }
}

spec fn Reader.is_first_in_line(self, index: Int) -> Bool {
  0 <= index < @fates.size and @fates[index] is none and every i in 0..@fates.size {
    if @fates[i] is none { not is_ahead_of(@messages, @rules, i, index) }
  }
}

// Whether the only change is that the message at position `by` has cleared the queue.
spec fn Reader.is_cleared_from(self, before: Reader, by: Size) -> Bool {
  @messages == before.messages
    and @rules == before.rules
    and @speed == before.speed
    and @latest == before.latest
    and @free_at == before.free_at
    and @fates.size == before.fates.size
    and by < @fates.size
    and every i in 0..@fates.size {
      if i < by and before.fates[i] is none and not is_protected(@rules, @messages[i]) {
        @fates[i] is some(:dropped(at, :cleared(blamed)))
          and at == @messages[by].at
          and blamed == by
      } else {
        @fates[i] == before.fates[i]
      }
    }
}

spec fn Reader.is_speaking_at(self, time: Int) -> Bool {
  any j in 0..@fates.size { @fates[j] is some(fate) and is_spoken_at(fate, time) }
}

// The voice has been busy for as long as each message waited, or has waited so far.
spec fn Reader.has_never_idled(self) -> Bool {
  (@latest is not none or @free_at == 0) and every i in 0..@fates.size {
    every time: Size {
      if @messages[i].at <= time < @waited_until(i) { @is_speaking_at(time) }
    }
  }
}

spec fn Reader.waited_until(self, index: Int) -> Int {
  if @fates.get(index) is some(some(fate)) { fate.start() } else { @free_at }
}
