// Whether the required messages pass, and why the first that fails does.
import icons { Icon }
import ../account
import ../rehearsal { Failure }
import ../state/playback
import ../state/search
import ../state/work
import ./symbols { StatusLabel }

pub view Verdict() {
  live verdict = work.results.verdict()
  live mistimed = work.results.messages.first_where(message => message.may_be_timed_short())

  <section
    class="panel verdict"
    class.failed={@verdict is :failed(_, _)}
    class.passed={@verdict is :passed(_)}
    aria-label="Verdict"
  >
    <div class="summary" role="status">
      match @verdict {
        :nothing_required => {
          <Icon name={icons.info}/>
          <strong>"No message is required yet"</strong>
          <p>
            "Add events with the + beside each track, and mark those that nobody can afford to miss."
          </p>
        }
        :passed(required) => {
          <Icon name={icons.circle_check}/>
          <strong>
            "Passing: {required} of {required.with_noun("required message", "required messages")}"
          </strong>
          <p>
            "Every required word is spoken at every chosen speed. "
            if work.results.first_requirement_relying_on_focus() is some(tied) {
              <span class="relies-on-focus">
                "“{work.results.text_of(tied)}” relies on a focus move, and a visitor may never return to its field. "
              </span>
            }
            if work.results.first_stale_requirement() is some(stale) {
              <StatusLabel
                status={:stale}
                text="But “{work.results.text_of(stale)}” can be stale by then."
              />
            }
          </p>
        }
        :failed(failures, required) => {
          <Icon name={icons.circle_x}/>
          <strong>
            "Failing: {failures} of {required.with_noun("required message", "required messages")}"
          </strong>
          <FirstFailure/>
        }
      }
      if @mistimed is some(message) {
        <p class="alert warning caveat">
          "Don’t rely on this verdict: an unbroken run of letters counts as one word, so “{message.text()}” is timed as just {message.beats.with_noun("word", "words")}. It may take longer to say."
        </p>
      }
    </div>
    if @verdict is :failed(_, _) {
      <button on.click={playback.show_first_failure()}>"Show me"</button>
      // A double click would stop the search that it had begun.
      <button
        aria-busy={search.try_delay.running}
        on.click={if event.click_count < 2 { search.start_or_stop() }}
      >
        <Icon name={icons.wand_sparkles}/>
        if search.try_delay.running { "Stop searching" } else { "Try a delay" }
      </button>
    }
  </section>
}

view FirstFailure() {
  Failure { cue, run, reading } = work.results.first_failure() else return
  ending = account.ending_of(work.results, cue, run, reading)

  <p>
    <q>{work.results.text_of(cue)}</q>
    if reading is not none { " at {run.speed.words_a_minute} wpm" }
    if ending.focus_move is some(move) { ", with {move}" }
    ". {ending.outcome.headline}: {ending.outcome.reason}."
  </p>
}
