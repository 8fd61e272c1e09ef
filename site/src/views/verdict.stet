// Whether the required messages pass, and why the first that fails does.
import icons { Icon }
import worker
import widgets/toasts
import ../layout
import ../outcome { seconds }
import ../remedy
import ../state/playback
import ../state/work
import ./symbols { StatusLabel }

action try_delay() {
  skip if running

  before = work.scenario
  found = await worker.run(() => remedy.find_delay(before))
    else return toasts.show("The search couldn’t start.", kind: :error)
  if work.scenario != before {
    return toasts.show("The scenario changed during the search. Try again.")
  }

  delayed = found else return toasts.show(
    "Delaying any one update, in steps of {seconds(remedy.step)} up to {seconds(remedy.longest_delay)}, doesn’t help. Try fewer words."
  )
  original = before.cue(delayed.id) else panic("only the scenario's own cues are delayed")
  work.change(it => it.put_cue(delayed))
  toasts.show(
    "“{layout.label_of(before, delayed)}” now comes {seconds(delayed.at - original.at)} later.",
    kind: :success,
  )
}

pub view Verdict() {
  live verdict = work.results.verdict()

  <section
    class="panel verdict"
    class.failed={@verdict is :failed(_, _)}
    class.passed={@verdict is :passed(_)}
    aria-label="Verdict"
  >
    <div class="summary" role="status">
      match @verdict {
        :nothing_required => {
          <Icon name={icons.info}/>
          <strong>"No message is required yet"</strong>
          <p>
            "Add events with the + beside each track, and mark those that nobody can afford to miss."
          </p>
        }
        :passed(required) => {
          <Icon name={icons.circle_check}/>
          <strong>
            "Passing: {required} of {required.with_noun("required message", "required messages")}"
          </strong>
          <p>
            "Every required word is spoken at every chosen speed. "
            if work.results.first_stale_requirement() is some(late) {
              <StatusLabel status={:stale} text="But “{late.text()}” can be stale by then."/>
            }
          </p>
        }
        :failed(failures, required) => {
          <Icon name={icons.circle_x}/>
          <strong>
            "Failing: {failures} of {required.with_noun("required message", "required messages")}"
          </strong>
          if work.results.failures().first() is some(index) { <Failure index={index}/> }
        }
      }
    </div>
    if @verdict is :failed(_, _) {
      <button on.click={playback.show_first_failure()}>"Show me"</button>
      <button aria-busy={try_delay.running} on.click={try_delay()}>
        <Icon name={icons.wand_sparkles}/>"Try a delay"
      </button>
    }
  </section>
}

view Failure(index: Size) {
  run = work.results.runs_that_lose(index).first() else return
  ending = outcome.outcome_of(work.results.messages, index, run.fates[index])

  <p>
    <q>{work.results.messages[index].text()}</q>
    " at {run.speed.words_a_minute} wpm. {ending.headline}: {ending.reason}."
  </p>
}
