// A scenario's runs at each of its speeds, and the verdict on its required messages.
import unicode
import ./cue { Cue }
import ./message { Fate, Message }
import ./outcome
import ./promises { is_in_time_order, is_settled_notice }
import ./reader { Run }
import ./rehearsal_promises {
  had_time_for, is_failing, is_finished_by, is_finished_in, is_only_stale_in, is_read_stale,
  is_reading_of, is_requirement_relying_on_focus, is_stale_requirement, is_timed_truly,
  relies_on_focus_in,
}
import ./rules { Rules, Speed }
import ./scenario { Scenario }
import ./script
import ./script_promises { announces, comes_from, finds, is_passage_of, is_script_of }

part proofs/rehearsal

pub type Rehearsal {
  // These are in the order of their messages, which is by time and then by track.
  pub readonly cues: List<Cue>,
  pub readonly messages: List<Message>,
  pub readonly runs: List<Run>,
}
  // With no runs, every message would pass.
  claim not @runs.is_empty()
  // No speed is run twice, whatever a file lists, so no file can make more than six runs.
  claim every speed: Speed { @runs.count(run => run.speed == speed) <= 1 }
  claim every later in 0..@runs.size {
    every earlier in 0..later {
      @runs[earlier].speed.words_a_minute < @runs[later].speed.words_a_minute
    }
  }
  claim every run in @runs { run.fates.size == @messages.size }
  claim every run in @runs {
    every i in 0..@messages.size { is_timed_truly(@messages[i], run.fates[i], run.speed) }
  }

pub fn Rehearsal.new(scenario: Scenario) -> Rehearsal {
  claim every speed: Speed {
    result.runs.any(run => run.speed == speed) == scenario.speeds.has(speed)
  }

  claim is_permutation(result.cues, scenario.cues)
  claim every later in 0..result.cues.size {
    every earlier in 0..later { result.cues[earlier].at <= result.cues[later].at }
  }

  // The messages are the scenario's, and every run plays all of them by the scenario's rules.
  claim result.messages == script.messages_of(scenario) and is_script_of(scenario, result.messages)
  claim every run in result.runs {
    run == reader.read_aloud(result.messages, scenario.rules, run.speed)
  }

  // So the reader's claim about a full queue leaves out none of a scenario's notices.
  claim every i, message in result.messages {
    if message.track == :notice { is_settled_notice(result.messages, i) }
  }

  messages = script.messages_of(scenario)
  speeds = Speed.all.filter(speed => scenario.speeds.has(speed))
  runs = speeds.map(speed => run_at(messages, scenario.rules, speed))

  // Without this, the claim that no speed is run twice takes a long search.
  prove every speed: Speed {
    runs.count(run => run.speed == speed) == speeds.count_of(speed)
  }

  Rehearsal { cues: scenario.cues.sorted_by(cue => (cue.at, Int(cue.track()))), messages, runs }
}

fn run_at(messages: [Message], rules: Rules, speed: Speed) -> Run {
  proved require is_in_time_order(messages)
  claim result.speed == speed and result == reader.read_aloud(messages, rules, speed)
  claim result.fates.size == messages.size
  claim every i in 0..messages.size { is_timed_truly(messages[i], result.fates[i], speed) }

  reader.read_aloud(messages, rules, speed)
}

// The positions of the messages that say a cue's words, in the order that they're sent.
pub fn Rehearsal.readings(self, cue: Int) -> List<Size> {
  claim result == range_list(0, @messages.size).filter(i => is_reading_of(@messages[i], cue))

  var readings = List<Size>()
  for index, message in @messages {
    if message.reads(cue) { readings.push(index) }
  }

  readings
}

pub fn Rehearsal.finishes(self, cue: Int, run: Run, index: Size) -> Bool {
  claim if @runs.has(run) { result == is_finished_by(self, cue, run, index) }

  outcome.finishes(@messages[index], run.fates[index], cue)
}

// Whether some reading finishes the cue at every speed.
pub fn Rehearsal.passes(self, cue: Int) -> Bool {
  claim result == every run in @runs { is_finished_in(self, cue, run) }

  readings = @readings(cue)
  @runs.all(run => readings.any(index => @finishes(cue, run, index)))
}

// The required cues that don't pass.
pub fn Rehearsal.failures(self) -> List<Cue> {
  claim result == @cues.filter(cue => is_failing(self, cue))

  @cues.filter(cue => cue.is_required and not @passes(cue.id))
}

// `reading` is the position of the message that the failure is explained by.
pub data Failure { cue: Cue, run: Run, reading: Size? }

pub fn Rehearsal.first_failure(self) -> Failure? {
  claim result?.cue == @cues.first_where(cue => is_failing(self, cue))

  // It's explained at the slowest speed that loses it, by its last reading if it has any.
  claim if result is some(failure) {
    @runs.has(failure.run)
      and not is_finished_in(self, failure.cue.id, failure.run)
      and every run in @runs {
        run.speed.words_a_minute >= failure.run.speed.words_a_minute
          or is_finished_in(self, failure.cue.id, run)
      }
  }

  claim if result is some(failure) {
    failure.reading
      == range_list(0, @messages.size)
        .filter(i => is_reading_of(@messages[i], failure.cue.id))
        .last()
  }

  cue = try @failures().first()
  readings = @readings(cue.id)
  run = @runs.first_where(it => not readings.any(index => @finishes(cue.id, it, index)))
    else panic("a cue that fails is lost in some run")
  Failure { cue, run, reading: readings.last() }
}

// The readings that finish a cue in one run.
fn Rehearsal.finishers(self, cue: Int, run: Run) -> List<Size> {
  claim if @runs.has(run) {
    every i: Size { result.has(i) == is_finished_by(self, cue, run, i) }
  }

  @readings(cue).filter(index => @finishes(cue, run, index))
}

fn Rehearsal.is_stale_reading(self, cue: Cue, run: Run, index: Size) -> Bool {
  claim if @runs.has(run) and is_finished_by(self, cue.id, run, index) {
    result == is_read_stale(self, cue, run, index)
  }

  outcome.staleness_of_reading(@messages[index], run.fates[index], cue, run.speed) is not none
}

// A required message can pass and yet be stale whenever it's heard at some speed.
pub fn Rehearsal.first_stale_requirement(self) -> Cue? {
  claim result == @cues.first_where(cue => is_stale_requirement(self, cue))

  @cues.first_where(cue => cue.is_required and @runs.any(run => @is_only_stale(cue, run)))
}

fn Rehearsal.is_only_stale(self, cue: Cue, run: Run) -> Bool {
  claim if @runs.has(run) { result == is_only_stale_in(self, cue, run) }

  finishers = @finishers(cue.id, run)
  not finishers.is_empty() and finishers.all(index => @is_stale_reading(cue, run, index))
}

// A visitor may never come back to a field, and would then miss this update at some speed.
pub fn Rehearsal.first_requirement_relying_on_focus(self) -> Cue? {
  claim result == @cues.first_where(cue => is_requirement_relying_on_focus(self, cue))

  @cues.first_where(cue => cue.is_required and @runs.any(run => @relies_on_focus(cue.id, run)))
}

fn Rehearsal.relies_on_focus(self, cue: Int, run: Run) -> Bool {
  claim if @runs.has(run) { result == relies_on_focus_in(self, cue, run) }

  finishers = @finishers(cue, run)
  not finishers.is_empty() and finishers.all(index => @messages[index].cue != cue)
}

// The position of the message that a focus move or an update sends, if it sends one.
pub fn Rehearsal.own_message(self, cue: Int) -> Size? {
  @messages.find_where(message => message.cue == cue)
}

// The earliest focus move that finishes an update in this run, or else the last that includes it.
pub fn Rehearsal.focus_reading(self, cue: Int, run: Run) -> Size? {
  spec including = @readings(cue).filter(i => @messages[i].cue != cue)
  claim if @runs.has(run) {
    result == (including.first_where(i => is_finished_by(self, cue, run, i)) else including.last())
  }

  moves = @readings(cue).filter(index => @messages[index].cue != cue)
  moves.first_where(index => @finishes(cue, run, index)) else moves.last()
}

// The words of a focus move or an update.
pub fn Rehearsal.text_of(self, cue: Cue) -> Text {
  if cue.detail is :update(update) { return unicode.words(update.text).join(" ") }
  @messages[@own_message(cue.id) else panic("a focus move always sends a message")].text()
}

pub type Verdict =
  | nothing_required
  | passed(required: Size)
  | failed(failures: Size, required: Size)

pub fn Rehearsal.verdict(self) -> Verdict {
  // A designer is never told that all is well while a listener misses a required word.
  claim (result is :failed(_, _)) == any cue in @cues { is_failing(self, cue) }

  // Both counts are right, and it only says that nothing is required if that's so.
  spec marked = @cues.count(cue => cue.is_required)
  spec failing = @cues.count(cue => is_failing(self, cue))
  claim match result {
    :nothing_required => marked == 0
    :passed(total) => total == marked and total > 0
    :failed(lost, total) => lost == failing and total == marked and 0 < lost <= total
  }

  (failures, required) = (@failures().size, @cues.count(cue => cue.is_required))
  if failures > 0 { return :failed(failures, required) }
  if required > 0 { :passed(required) } else { :nothing_required }
}

// The verdict, in terms of the events that the designer placed.
pub proof fn verdict_is_about_the_events(scenario: Scenario) {
  claim if Rehearsal(scenario) returns rehearsal {
    if rehearsal.verdict() returns verdict { is_fair_verdict(scenario, rehearsal, verdict) }
  }

  if Rehearsal(scenario) returns rehearsal {
    prove every cue in scenario.cues {
      if cue.is_required {
        is_heard_in_every_run(scenario, rehearsal, cue) == not is_failing(rehearsal, cue)
      }
    } by {
      failing_is_going_unheard(scenario, rehearsal, cue)
    }

    prove (any cue in rehearsal.cues { is_failing(rehearsal, cue) })
      == any cue in scenario.cues { is_failing(rehearsal, cue) }
  }
}

spec fn is_fair_verdict(scenario: Scenario, rehearsal: Rehearsal, verdict: Verdict) -> Bool {
  required = scenario.cues.count(cue => cue.is_required)
  all_are_heard = every cue in scenario.cues {
    if cue.is_required { is_heard_in_every_run(scenario, rehearsal, cue) }
  }

  match verdict {
    :nothing_required => required == 0
    :passed(total) => total == required and all_are_heard
    :failed(_, total) => total == required and not all_are_heard
  }
}

// At each speed, one unbroken spell of speech says all of the cue's words.
spec fn is_heard_in_every_run(scenario: Scenario, rehearsal: Rehearsal, cue: Cue) -> Bool {
  opaque
  every run in rehearsal.runs {
    any i, message in rehearsal.messages {
      says_all_of(scenario, cue, message, run.fates[i], run.speed)
    }
  }
}

// The message is the cue's own, or else that of a focus move which finds the cue under its field.
spec fn says_all_of(
  scenario: Scenario,
  cue: Cue,
  message: Message,
  fate: Fate,
  speed: Speed,
) -> Bool {
  opaque
  (announces(scenario, cue, message) and had_time_for(message.words, fate, speed))
    or any passage in message.passages {
      is_passage_of(cue, message, passage)
        and had_time_for(message.words[..passage.end], fate, speed)
        and any move in scenario.cues { announces(scenario, move, message) and finds(move, cue) }
    }
}
