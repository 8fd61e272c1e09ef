// What holds of the reader between one arrival and the next.
part of reader

// Whether all that has left the queue had left it by this time.
spec fn Reader.is_no_later_than(self, time: Int) -> Bool {
  every fate in @fates {
    if fate is some(known) { known.start() <= time }
  }
}

// Whether the voice is busy past this time, or else has nothing left to say.
spec fn Reader.has_caught_up(self, time: Int) -> Bool {
  every fate in @fates { fate is not none or @free_at > time }
}

// Whether the message at one position found an earlier one waiting, and that was a notice.
spec fn Reader.found_notice(self, later: Int, earlier: Int) -> Bool {
  0 <= earlier < @fates.size
    and earlier < @messages.size
    and @messages[earlier].track == :notice
    and if @fates[earlier] is some(fate) { was_waiting_for(@messages, fate, later) }
}

spec fn Reader.notices_found_by(self, later: Int) -> Int {
  range_list(0, later).count(earlier => @found_notice(later, earlier))
}

// What an arrival found waiting can't be spoken until after that instant.
spec fn Reader.holds_the_queue_back(self) -> Bool {
  every j in 0..@fates.size {
    every i in 0..j {
      if @fates[i] is none and is_settled_notice(@messages, j) { @free_at > @messages[j].at }
    }
  }
}

// Each notice so far was turned away exactly if it found the queue full, and replaced none.
spec fn Reader.keeps_the_limit(self) -> Bool {
  every j in 0..@fates.size {
    if is_settled_notice(@messages, j) {
      (@fates[j] is some(:dropped(_, :queue_full)))
        == (reaches_limit(@rules, @notices_found_by(j)) and @places[j] == j)
    }
  }
}

// Whether this later state agrees on what each arrival found waiting, and on which were turned
// away.
spec fn Reader.agrees_with(self, before: Reader) -> Bool {
  @messages == before.messages
    and @rules == before.rules
    and @fates.size >= before.fates.size
    and every j in 0..before.fates.size {
      (@fates[j] is some(:dropped(_, :queue_full)))
          == (before.fates[j] is some(:dropped(_, :queue_full)))
        and @places[j] == before.places[j]
        and if is_settled_notice(@messages, j) {
          every i in 0..j { @found_notice(j, i) == before.found_notice(j, i) }
        }
    }
}

proof fn limit_is_still_kept(before: Reader, after: Reader) {
  require before.keeps_the_limit() and after.agrees_with(before)
  claim every j in 0..before.fates.size {
    if is_settled_notice(after.messages, j) {
      (after.fates[j] is some(:dropped(_, :queue_full)))
        == (reaches_limit(after.rules, after.notices_found_by(j)) and after.places[j] == j)
    }
  }
}

// What's still waiting hasn't missed a turn, and has been through no clearing unless it's
// protected. Once anything has been spoken, there's a latest message for an interruption to find.
spec fn Reader.has_given_way(self) -> Bool {
  every i in 0..@fates.size {
    every j in 0..@fates.size {
      if @fates[i] is some(fate) {
        gives_way(@messages, @rules, i, fate, j) and if fate.was_spoken() { @latest is not none }
      } else if i < j {
        @free_at >= @messages[j].at
          and (is_protected(@rules, @messages[i])
            or not is_set_to(@rules, @messages[j].track, :clears))
      }
    }
  }
}

// Nothing has been spoken out of turn, and nothing has left the queue ahead of the voice.
spec fn Reader.has_kept_turns(self) -> Bool {
  (every i in 0..@fates.size {
    if @fates[i] is some(fate) { fate.end() <= max(@free_at, @messages[i].at) }
  })
    and every j in 0..@fates.size {
      every i in 0..@fates.size {
        if @fates[j] is some(b)
            and b.was_spoken()
            and @is_ahead(i, j)
            and max(@messages[i].at, @messages[j].at) < b.start() {
          @fates[i] is some(a) and a.end() <= b.start()
        }
      }
    }
}

// The queue's order, by the places that the reader has given out.
spec fn Reader.is_ahead(self, first: Int, second: Int) -> Bool {
  (some(a), some(b)) = (@messages.get(first), @messages.get(second)) else return false
  (some(here), some(there)) = (@places.get(first), @places.get(second)) else return false
  if may_jump(@rules, a) != may_jump(@rules, b) { return may_jump(@rules, a) }
  here < there or (here == there and first < second)
}

spec fn Reader.is_first_in_line(self, index: Int) -> Bool {
  0 <= index < @fates.size and @fates[index] is none and every i in 0..@fates.size {
    if @fates[i] is none { not @is_ahead(i, index) }
  }
}

// Whether the only change is that the message at position `by` has cleared the queue.
spec fn Reader.is_cleared_from(self, before: Reader, by: Size) -> Bool {
  @messages == before.messages
    and @rules == before.rules
    and @speed == before.speed
    and @places == before.places
    and @place_to_share == before.place_to_share
    and @latest == before.latest
    and @free_at == before.free_at
    and @fates.size == before.fates.size
    and by < @fates.size
    and every i in 0..@fates.size {
      if i < by and before.fates[i] is none and not is_protected(@rules, @messages[i]) {
        @fates[i] is some(:dropped(at, :cleared(blamed)))
          and at == @messages[by].at
          and blamed == by
      } else {
        @fates[i] == before.fates[i]
      }
    }
}

spec fn Reader.is_speaking_at(self, time: Int) -> Bool {
  any j in 0..@fates.size { @fates[j] is some(fate) and is_spoken_at(fate, time) }
}

// The voice has been busy for as long as each message waited, or has waited so far.
spec fn Reader.has_never_idled(self) -> Bool {
  (@latest is not none or @free_at == 0) and every i in 0..@fates.size {
    every time: Size {
      if @messages[i].at <= time < @waited_until(i) { @is_speaking_at(time) }
    }
  }
}

spec fn Reader.waited_until(self, index: Int) -> Int {
  if @fates.get(index) is some(some(fate)) { fate.start() } else { @free_at }
}

// With the switch on, a notice is out of the queue once a later one has come under its field.
spec fn Reader.keeps_only_the_latest(self) -> Bool {
  every j in 0..@fates.size {
    every i in 0..j {
      if may_replace(@messages, @rules, i, j) {
        @fates[i] is some(fate)
          and fate.start() <= @messages[j].at
          and if fate is :dropped(_, :cleared(by) | :replaced(by)) { by <= j }
      }
    }
  }
}

// The position of the message that replaced the one at this position.
spec fn Reader.replacer_of(self, index: Int) -> Size? {
  if @fates.get(index) is some(some(:dropped(_, :replaced(by)))) { by } else { none }
}

spec fn Reader.was_turned_away(self, index: Int) -> Bool {
  @fates.get(index) is some(some(:dropped(_, :queue_full)))
}

// This is `is_admitted_notice`, for a run that isn't over.
spec fn Reader.is_admitted(self, index: Int) -> Bool {
  0 <= index < @fates.size and @messages[index].track == :notice and not @was_turned_away(index)
}

// Whether the notice at `place` is the last before position `end` to be admitted to a place of its
// own. Any that were admitted after it are replacements, which share that place.
spec fn Reader.is_last_place(self, place: Int, end: Int) -> Bool {
  place < end
    and @is_admitted(place)
    and @places[place] == place
    and every k in place + 1..end { not @is_admitted(k) or @places[k] != k }
}

// Just the replacements have a place that isn't their own, and it's the last that a notice was
// given.
spec fn Reader.has_true_places(self) -> Bool {
  opaque
  (every i in 0..@fates.size {
    if @replacer_of(i) is some(by) {
      by < @fates.size and @places[by] != by and not @was_turned_away(by)
    }
  })
    and (every j in 0..@fates.size {
      if @places[j] != j {
        @is_last_place(@places[j], j) and any i in 0..j { @replacer_of(i) == j }
      }
    })
    and every i in 0..@fates.size {
      if @is_admitted(i) { @is_last_place(@place_to_share, @fates.size) }
    }
}

// Whether nothing that the places depend on has changed.
spec fn Reader.has_the_places_of(self, before: Reader) -> Bool {
  @messages == before.messages
    and @places == before.places
    and @place_to_share == before.place_to_share
    and every i in 0..@fates.size {
      @replacer_of(i) == before.replacer_of(i) and @was_turned_away(i) == before.was_turned_away(i)
    }
}

proof fn places_are_still_true(before: Reader, after: Reader) {
  require before.has_true_places() and after.has_the_places_of(before)
  claim after.has_true_places()
}

// The places that the reader gave out are those that its results imply.
proof fn places_are_true(reader: Reader, fates: [Fate], count: Int) {
  require reader.has_true_places() and 0 <= count <= fates.size and fates.size == reader.fates.size
  require every i, fate in fates { reader.fates[i] == some(fate) }
  claim every j in 0..count {
    is_replacement(fates, j) == (reader.places[j] != j)
      and place_of(reader.messages, fates, j) == reader.places[j]
      and if is_replacement(fates, j) { fates[j] is not :dropped(_, :queue_full) }
  }

  claim every place in 0..count {
    if reader.is_last_place(place, count) {
      last_notice_place(reader.messages, fates, count) == place
    }
  }

  if count > 0 { places_are_true(reader, fates, count - 1) }
}

// Notices that were turned away don't move the place that a replacement takes.
proof fn place_is_handed_on(messages: [Message], fates: [Fate], last: Int, index: Int) {
  require is_last_admitted(messages, fates, last, index)
  claim last_notice_place(messages, fates, index) == place_of(messages, fates, last)
  decreases index - last

  if index > last + 1 { place_is_handed_on(messages, fates, last, index - 1) }
}
