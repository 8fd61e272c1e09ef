// A scenario's runs at each of its speeds, and the verdict on its required messages.
import ./cue { Cue }
import ./message { Fate, Message }
import ./outcome
import ./promises { is_settled_notice, is_stale_by }
import ./reader
import ./rules { Speed }
import ./scenario { Scenario }
import ./script
import ./script_promises { announces, is_script_of }
import ./timing { beats_due }

// `fates` has one for each of the rehearsal's messages.
pub data Run { key speed: Speed, fates: List<Fate> }

pub type Rehearsal { pub readonly messages: List<Message>, pub readonly runs: List<Run> }
  // With no runs, every message would pass.
  claim not @runs.is_empty()
  // No speed is run twice, whatever a file lists, so no file can make more than six runs.
  claim every speed: Speed { @runs.count(run => run.speed == speed) <= 1 }
  claim every run in @runs { run.fates.size == @messages.size }
  claim every run in @runs {
    every i in 0..@messages.size {
      (run.fates[i] is :heard(_, _)) == had_time_to_finish(@messages[i], run.fates[i], run.speed)
    }
  }

spec fn had_time_to_finish(message: Message, fate: Fate, speed: Speed) -> Bool {
  fate.was_spoken() and fate.end() - fate.start() >= beats_due(message.words) * speed.word_time()
}

pub fn Rehearsal.new(scenario: Scenario) -> Rehearsal {
  claim every speed: Speed {
    result.runs.any(run => run.speed == speed) == scenario.speeds.has(speed)
  }

  // The messages are the scenario's, and every run plays all of them by the scenario's rules.
  claim result.messages == script.messages_of(scenario) and is_script_of(scenario, result.messages)
  claim every run in result.runs {
    run.fates == reader.read_aloud(result.messages, scenario.rules, run.speed)
  }

  // So the reader's claim about a full queue leaves out none of a scenario's notices.
  claim every i, message in result.messages {
    if message.track == :notice { is_settled_notice(result.messages, i) }
  }

  messages = script.messages_of(scenario)
  runs = Speed.all
    .filter(speed => scenario.speeds.has(speed))
    .map(speed => Run { speed, fates: reader.read_aloud(messages, scenario.rules, speed) })

  Rehearsal { messages, runs }
}

pub fn Rehearsal.is_always_heard(self, index: Size) -> Bool {
  require index < @messages.size
  claim result == every run in @runs {
    had_time_to_finish(@messages[index], run.fates[index], run.speed)
  }

  @runs.all(run => run.fates[index] is :heard(_, _))
}

// Whether the message at this position is required, and a listener at some speed misses a word of
// it.
pub spec fn Rehearsal.is_failing(self, index: Int) -> Bool {
  0 <= index < @messages.size and @messages[index].is_required and any run in @runs {
    not had_time_to_finish(@messages[index], run.fates[index], run.speed)
  }
}

// The positions of the required messages that don't pass.
pub fn Rehearsal.failures(self) -> List<Size> {
  claim result == range_list(0, @messages.size).filter(i => @is_failing(i))
  claim every i in 0..@messages.size {
    result.has(i)
      == (@messages[i].is_required and any run in @runs {
        not had_time_to_finish(@messages[i], run.fates[i], run.speed)
      })
  }

  var failures = List<Size>()
  for index, message in @messages {
    if message.is_required and not @is_always_heard(index) { failures.push(index) }
  }

  failures
}

pub fn Rehearsal.runs_that_lose(self, index: Size) -> List<Run> {
  require index < @messages.size
  claim result
    == @runs.filter(run => not had_time_to_finish(@messages[index], run.fates[index], run.speed))

  @runs.filter(run => run.fates[index] is not :heard(_, _))
}

pub fn Rehearsal.is_ever_stale(self, index: Size) -> Bool {
  @runs.any(run => outcome.began_stale(@messages[index], run.fates[index]))
}

spec fn Rehearsal.is_stale_requirement(self, index: Int) -> Bool {
  0 <= index < @messages.size and @messages[index].is_required and any run in @runs {
    run.fates[index].was_spoken() and is_stale_by(@messages[index], run.fates[index].start())
  }
}

// A required message can pass and yet come too late to be of use.
pub fn Rehearsal.first_stale_requirement(self) -> Message? {
  claim (result is not none) == any i in 0..@messages.size { @is_stale_requirement(i) }
  claim if result is some(late) {
    any i in 0..@messages.size { @is_stale_requirement(i) and @messages[i] == late }
  }

  for index, message in @messages {
    if message.is_required and @is_ever_stale(index) { return message }
  }

  none
}

pub type Verdict =
  | nothing_required
  | passed(required: Size)
  | failed(failures: Size, required: Size)

pub fn Rehearsal.verdict(self) -> Verdict {
  // A designer is never told that all is well while a listener misses a required word.
  claim (result is :failed(_, _)) == any i in 0..@messages.size {
    @messages[i].is_required and any run in @runs {
      not had_time_to_finish(@messages[i], run.fates[i], run.speed)
    }
  }

  // Both counts are right, and it only says that nothing is required if that's so.
  spec marked = @messages.count(message => message.is_required)
  spec failing = range_list(0, @messages.size).count(i => @is_failing(i))
  claim match result {
    :nothing_required => marked == 0
    :passed(total) => total == marked and total > 0
    :failed(lost, total) => lost == failing and total == marked and 0 < lost <= total
  }

  (failures, required) = (@failures().size, @messages.count(message => message.is_required))
  if failures > 0 { return :failed(failures, required) }
  if required > 0 { :passed(required) } else { :nothing_required }
}

// The verdict, in terms of the events that the designer placed.
pub proof fn verdict_is_about_the_events(scenario: Scenario) {
  claim if Rehearsal(scenario) returns rehearsal {
    if rehearsal.verdict() returns verdict { is_fair_verdict(scenario, rehearsal, verdict) }
  }

  if Rehearsal(scenario) returns rehearsal { failure_has_an_event(scenario, rehearsal) }
}

// A required event has no second message that could be heard in place of the one that fails.
proof fn failure_has_an_event(scenario: Scenario, rehearsal: Rehearsal) {
  require is_script_of(scenario, rehearsal.messages)
  claim every i in 0..rehearsal.messages.size {
    if rehearsal.is_failing(i) {
      any cue in scenario.cues {
        cue.is_required and not is_heard_in_every_run(scenario, rehearsal, cue)
      }
    }
  }

  prove every i, message in rehearsal.messages {
    every j, other in rehearsal.messages {
      if message.is_required and other.cue == message.cue { i == j }
    }
  }
}

spec fn is_fair_verdict(scenario: Scenario, rehearsal: Rehearsal, verdict: Verdict) -> Bool {
  required = scenario.cues.count(cue => cue.is_required)
  all_are_heard = every cue in scenario.cues {
    if cue.is_required { is_heard_in_every_run(scenario, rehearsal, cue) }
  }

  match verdict {
    :nothing_required => required == 0
    :passed(total) => total == required and all_are_heard
    :failed(_, total) => total == required and not all_are_heard
  }
}

spec fn is_heard_in_every_run(scenario: Scenario, rehearsal: Rehearsal, cue: Cue) -> Bool {
  any i, message in rehearsal.messages {
    announces(scenario, cue, message)
      and every run in rehearsal.runs { had_time_to_finish(message, run.fates[i], run.speed) }
  }
}
