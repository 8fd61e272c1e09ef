// A scenario's runs at each of its speeds, and the verdict on its required messages.
import ./message { Fate, Message }
import ./outcome
import ./reader
import ./rules { Speed }
import ./scenario { Scenario }
import ./script

// `fates` has one for each of the rehearsal's messages.
pub data Run { key speed: Speed, fates: List<Fate> }

pub type Rehearsal { pub readonly messages: List<Message>, pub readonly runs: List<Run> }
  // With no runs, every message would pass.
  claim not @runs.is_empty()
  claim every run in @runs { run.fates.size == @messages.size }
  claim every run in @runs {
    every i in 0..@messages.size {
      (run.fates[i] is :heard(_, _)) == had_time_to_finish(@messages[i], run.fates[i], run.speed)
    }
  }

spec fn had_time_to_finish(message: Message, fate: Fate, speed: Speed) -> Bool {
  fate.was_spoken() and fate.end() - fate.start() >= message.words.size * speed.word_time()
}

pub fn Rehearsal.new(scenario: Scenario) -> Rehearsal {
  claim result.runs.map(run => run.speed) == scenario.speeds

  messages = script.messages_of(scenario)
  runs = scenario.speeds.map(speed => Run {
    speed,
    fates: reader.read_aloud(messages, scenario.rules, speed),
  })

  Rehearsal { messages, runs }
}

pub fn Rehearsal.is_always_heard(self, index: Size) -> Bool {
  require index < @messages.size
  claim result == every run in @runs {
    had_time_to_finish(@messages[index], run.fates[index], run.speed)
  }

  @runs.all(run => run.fates[index] is :heard(_, _))
}

// The positions of the required messages that don't pass.
pub fn Rehearsal.failures(self) -> List<Size> {
  claim every i in 0..@messages.size {
    result.has(i)
      == (@messages[i].is_required and any run in @runs {
        not had_time_to_finish(@messages[i], run.fates[i], run.speed)
      })
  }

  var failures = List<Size>()
  for index, message in @messages {
    if message.is_required and not @is_always_heard(index) { failures.push(index) }
  }

  failures
}

pub fn Rehearsal.runs_that_lose(self, index: Size) -> List<Run> {
  @runs.filter(run => run.fates[index] is not :heard(_, _))
}

pub fn Rehearsal.is_ever_stale(self, index: Size) -> Bool {
  @runs.any(run => outcome.began_stale(@messages[index], run.fates[index]))
}

// A required message can pass and yet come too late to be of use.
pub fn Rehearsal.first_stale_requirement(self) -> Message? {
  for index, message in @messages {
    if message.is_required and @is_ever_stale(index) { return message }
  }

  none
}

pub type Verdict =
  | nothing_required
  | passed(required: Size)
  | failed(failures: Size, required: Size)

pub fn Rehearsal.verdict(self) -> Verdict {
  // A designer is never told that all is well while a listener misses a required word.
  claim (result is :failed(_, _)) == any i in 0..@messages.size {
    @messages[i].is_required and any run in @runs {
      not had_time_to_finish(@messages[i], run.fates[i], run.speed)
    }
  }

  (failures, required) = (@failures().size, @messages.count(message => message.is_required))
  if failures > 0 { return :failed(failures, required) }
  if required > 0 { :passed(required) } else { :nothing_required }
}
