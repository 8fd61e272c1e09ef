// Lemmas that take a verdict from fates and ids back to times and words.
part of rehearsal

proof fn failing_is_going_unheard(scenario: Scenario, rehearsal: Rehearsal, cue: Cue) {
  require is_script_of(scenario, rehearsal.messages) and scenario.cues.has(cue) and cue.is_required
  claim is_heard_in_every_run(scenario, rehearsal, cue) == not is_failing(rehearsal, cue)

  prove every run in rehearsal.runs {
    every i, message in rehearsal.messages {
      says_all_of(scenario, cue, message, run.fates[i], run.speed)
        == is_finished_by(rehearsal, cue.id, run, i)
    }
  } by {
    ids_tell_the_truth(scenario, cue, message)
  }
}

// A message or a passage that has a required cue's id does say that cue.
proof fn ids_tell_the_truth(scenario: Scenario, cue: Cue, message: Message) {
  require scenario.cues.has(cue) and cue.is_required
  require any source in scenario.cues { comes_from(scenario, source, message) }
  claim (message.cue == cue.id) == announces(scenario, cue, message)
  claim every passage in message.passages {
    if passage.cue == cue.id {
      is_passage_of(cue, message, passage)
        and any move in scenario.cues { announces(scenario, move, message) and finds(move, cue) }
    }
  }

  prove every other in scenario.cues {
    if other.id == cue.id { identical(other, cue) }
  }

  if scenario.cues.first_where(it => comes_from(scenario, it, message)) is some(source) {
    if source.detail is :focus(_) { script.reads_what_it_finds(scenario, source, message) }
  }
}
