// What the claims about a verdict mean. Nothing here is built, and none of it calls the code that
// judges a run.
import ./cue { Cue }
import ./message { Fate, Message }
import ./promises { is_stale_by }
import ./reader { Run }
import ./rehearsal { Rehearsal }
import ./rules { Speed }
import ./timing { beats_due }

// Whether one spell of speech was long enough for these words, at the start of its message.
pub spec fn had_time_for(words: [Text], fate: Fate, speed: Speed) -> Bool {
  fate.was_spoken() and fate.end() - fate.start() >= beats_due(words) * speed.word_time()
}

// A message is heard exactly if it had time for all its words. One that's cut off had time for
// those before the word that's named, and for no more.
pub spec fn is_timed_truly(message: Message, fate: Fate, speed: Speed) -> Bool {
  opaque
  (fate is :heard(_, _)) == had_time_for(message.words, fate, speed)
    and if fate is :cut(_, _, word, _) {
      0 <= word < message.words.size
        and had_time_for(message.words[..word], fate, speed)
        and not had_time_for(message.words[..word + 1], fate, speed)
    }
}

pub spec fn is_reading_of(message: Message, cue: Int) -> Bool {
  message.cue == cue or any passage in message.passages { passage.cue == cue }
}

// Whether the message at this position is a reading that gives the cue's last word all its time.
pub spec fn is_finished_by(rehearsal: Rehearsal, cue: Int, run: Run, index: Int) -> Bool {
  (some(message), some(fate)) =
    (rehearsal.messages.get(index), run.fates.get(index)) else return false
  (message.cue == cue and had_time_for(message.words, fate, run.speed))
    or any passage in message.passages {
      passage.cue == cue and had_time_for(message.words[..passage.end], fate, run.speed)
    }
}

pub spec fn is_finished_in(rehearsal: Rehearsal, cue: Int, run: Run) -> Bool {
  any i in 0..rehearsal.messages.size { is_finished_by(rehearsal, cue, run, i) }
}

// Whether the cue is required, and a listener at some speed never hears it to its end.
pub spec fn is_failing(rehearsal: Rehearsal, cue: Cue) -> Bool {
  cue.is_required and any run in rehearsal.runs { not is_finished_in(rehearsal, cue.id, run) }
}

// What a message says before it gets to the cue's words. For the cue's own message, that's nothing.
spec fn words_before(message: Message, cue: Int) -> [Text] {
  passage = message.passages.first_where(it => it.cue == cue) else return []
  message.words[..passage.start]
}

// Whether the message begins stale, or the cue has left the page when its own first word begins.
pub spec fn is_read_stale(rehearsal: Rehearsal, cue: Cue, run: Run, index: Int) -> Bool {
  opaque
  (some(message), some(fate)) =
    (rehearsal.messages.get(index), run.fates.get(index)) else return false
  is_stale_by(message, fate.start())
    or (cue.detail is :update(update)
      and update.stay is some(stay)
      and fate.start() + beats_due(words_before(message, cue.id)) * run.speed.word_time()
        >= cue.at + stay)
}

pub spec fn is_heard_fresh(rehearsal: Rehearsal, cue: Cue, run: Run, index: Int) -> Bool {
  is_finished_by(rehearsal, cue.id, run, index) and not is_read_stale(rehearsal, cue, run, index)
}

pub spec fn is_only_stale_in(rehearsal: Rehearsal, cue: Cue, run: Run) -> Bool {
  opaque
  is_finished_in(rehearsal, cue.id, run) and every i in 0..rehearsal.messages.size {
    if is_finished_by(rehearsal, cue.id, run, i) { is_read_stale(rehearsal, cue, run, i) }
  }
}

pub spec fn is_stale_requirement(rehearsal: Rehearsal, cue: Cue) -> Bool {
  cue.is_required and any run in rehearsal.runs { is_only_stale_in(rehearsal, cue, run) }
}

// Only a focus move's message can finish a cue that isn't its own.
pub spec fn relies_on_focus_in(rehearsal: Rehearsal, cue: Int, run: Run) -> Bool {
  opaque
  is_finished_in(rehearsal, cue, run) and every i, message in rehearsal.messages {
    if is_finished_by(rehearsal, cue, run, i) { message.cue != cue }
  }
}

pub spec fn is_requirement_relying_on_focus(rehearsal: Rehearsal, cue: Cue) -> Bool {
  cue.is_required and any run in rehearsal.runs { relies_on_focus_in(rehearsal, cue.id, run) }
}
