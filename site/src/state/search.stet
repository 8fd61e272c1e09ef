// "Try a delay", which runs beside the page since a large scenario takes minutes to search.
import worker
import widgets/toasts
import ../cue { Cue }
import ../layout
import ../remedy
import ../scenario { Scenario }
import ../time_text { seconds }
import ./work

// This is a port so that a test can make the search take time.
pub port Searcher {
  find_delay(scenario: Scenario) within forever -> found(Cue) | no_help | unavailable
}

pub data WorkerSearcher {}

pub WorkerSearcher is Searcher {
  fn find_delay(self, scenario: Scenario) -> Searcher.find_delay {
    found = await worker.run(() => remedy.find_delay(scenario)) else return :unavailable
    :found(found else return :no_help)
  }
}

pub action try_delay() {
  skip if running

  match await Searcher.find_delay(work.scenario) {
    :found(delayed) => apply(delayed)
    :no_help => toasts.show(
      "Delaying any one update, in steps of {seconds(remedy.step)} up to {seconds(remedy.longest_delay)}, doesn’t help. The updates under each field were kept in order. Try fewer words."
    )
    else => toasts.show("The search couldn’t start.", kind: :error)
  }
}

// An answer only holds for the scenario that was searched.
task stop_on_change {
  restart on work.scenario

  if try_delay.running {
    try_delay.stop()
    toasts.show("The scenario changed during the search. Try again.")
  }
}

pub fn start_or_stop() {
  if try_delay.running { try_delay.stop() } else { try_delay() }
}

fn apply(delayed: Cue) {
  original = work.scenario.cue(delayed.id) else panic("only the scenario's own cues are delayed")
  work.change(it => it.put_cue(delayed))
  toasts.show(
    "“{layout.label_of(work.scenario, delayed)}” now comes {seconds(delayed.at - original.at)} later.",
    kind: :success,
  )
}
