// Picks the readings that tell what became of a cue in one run. outcome.stet judges and words each.
import ./cue { Cue }
import ./outcome { Outcome }
import ./reader { Run }
import ./rehearsal { Rehearsal }
import ./rehearsal_promises { is_finished_by, is_heard_fresh, is_read_stale, is_reading_of }
import ./snapshot

// `moment` is the best time to look at it. `focus_move` names the one that read a tied update.
pub data Ending { outcome: Outcome, moment: Int, focus_move: Text? = none }

// `remark` says that no focus move makes up for a message that's lost.
pub data Account { endings: List<Ending>, remark: Text? = none }

pub fn account_of(rehearsal: Rehearsal, cue: Cue, run: Run) -> Account {
  // Nobody is told that all was well with words that came once they were gone from the page.
  claim if rehearsal.runs.has(run) {
    every ending in result.endings {
      if ending.outcome.status is :heard | :late {
        any i in 0..rehearsal.messages.size { is_heard_fresh(rehearsal, cue, run, i) }
      }
    }
  }

  own = rehearsal.own_message(cue.id) else return Account {
    endings: [ending_of(rehearsal, cue, run, rehearsal.focus_reading(cue.id, run))],
  }

  var account = Account { endings: [ending_of(rehearsal, cue, run, own)] }
  :update(update) = cue.detail else return account
  if run.fates[own] is :heard(_, _) { return account }
  if rehearsal.focus_reading(cue.id, run) is some(index) {
    account.endings.push(ending_of(rehearsal, cue, run, index))
  } else {
    account.remark = as_sentence(outcome.why_no_focus_move(update.occasion.is_tied))
  }

  account
}

fn as_sentence(reason: Str) -> Text { "{reason[..1].upper_ascii()}{reason[1..]}." }

pub fn message_ending(rehearsal: Rehearsal, run: Run, index: Size) -> Ending {
  Ending {
    outcome: outcome.outcome_of_message(rehearsal.messages, index, run.fates[index]),
    moment: snapshot.key_moment(rehearsal.messages[index], run.fates[index]),
  }
}

// How one of a cue's readings ended, or that it has none.
pub fn ending_of(rehearsal: Rehearsal, cue: Cue, run: Run, reading: Size?) -> Ending {
  claim if rehearsal.runs.has(run)
      and reading is some(i)
      and is_reading_of(rehearsal.messages[i], cue.id) {
    match result.outcome.status {
      :heard | :late => is_heard_fresh(rehearsal, cue, run, i)
      :stale => is_finished_by(rehearsal, cue.id, run, i) and is_read_stale(rehearsal, cue, run, i)
      :cut | :dropped | :unread => not is_finished_by(rehearsal, cue.id, run, i)
    }
  }

  index = reading else return Ending { outcome: outcome.never_read(), moment: cue.at }
  (message, fate) = (rehearsal.messages[index], run.fates[index])
  is_finished = rehearsal.finishes(cue.id, run, index)
  Ending {
    outcome: outcome.outcome_of_reading(rehearsal.messages, index, fate, cue, run.speed),
    moment: if is_finished { fate.start() } else { snapshot.key_moment(message, fate) },
    focus_move: if message.cue == cue.id { none } else { outcome.mention(message) },
  }
}
