// One run of the reader, drawn against the timeline.
import icons { Icon }
import ../layout { percent }
import ../message { Fate, Message }
import ../outcome
import ../reader { Run }
import ../state/playback
import ../state/work

pub view SpeechLane(run: Run) {
  live tally = outcome.tally(work.results.messages, run.fates)
  live losses = layout.losses(work.results.messages, run.fates)
  live is_followed = playback.followed.speed == run.speed
  var is_scrubbing = false

  fn scrub(pointer: PointerEvent) {
    playback.follow(run.speed)
    playback.seek(layout.time_across(pointer.x, pointer.width, work.span))
  }

  <div class="lane speed-{run.speed.name}" class.followed={@is_followed}>
    <div class="lane-head">
      <button class="plain speed" aria-pressed={@is_followed} on.click={playback.follow(run.speed)}>
        <strong>"{run.speed.words_a_minute} wpm"</strong>
        <small>"{@tally.messages.lost} lost, {@tally.messages.stale} stale"</small>
        if @tally.echoes != outcome.Count {} {
          <small>
            "{@tally.echoes.lost.with_noun("echo", "echoes")} lost"
            if @tally.echoes.stale > 0 { ", {@tally.echoes.stale} stale" }
          </small>
        }
        if @is_followed { <Icon name={icons.ear}/> }
      </button>
    </div>
    // The report says all of this in words, and the ruler scrubs by keyboard.
    <div
      class="lane-body speech"
      role="presentation"
      aria-hidden="true"
      on.click={scrub(event)}
      on.pointerdown={@is_scrubbing = event.button == 0 and not event.touch}
      on.pointermove={if @is_scrubbing { scrub(event) }}
      on.pointerup={@is_scrubbing = false}
      on.pointercancel={@is_scrubbing = false}
    >
      for index, message in work.results.messages key index {
        if not message.words.is_empty() { <Utterance message={message} fate={run.fates[index]}/> }
      }
      for index, loss in @losses {
        room = (@losses.get(index + 1)?.at else work.span) - loss.at
        <span
          class="loss"
          style.left="{percent(loss.at, work.span)}%"
          style.max-width="{percent(room, work.span)}%"
        >
          {loss.label()}
        </span>
      }
    </div>
  </div>
}

view Utterance(message: Message, fate: Fate) {
  if fate.start() > message.at {
    <span
      class="wait track-{message.track.name}"
      class.in-vain={not fate.was_spoken()}
      style.left="{percent(message.at, work.span)}%"
      style.width="{percent(fate.start() - message.at, work.span)}%"
    ></span>
  }
  if fate.was_spoken() {
    <span
      class="utterance track-{message.track.name}"
      class.cut={fate is :cut(_, _, _, _)}
      class.stale={outcome.began_stale(message, fate)}
      style.left="{percent(fate.start(), work.span)}%"
      style.width="{percent(fate.end() - fate.start(), work.span)}%"
    >
      {message.text()}
    </span>
  }
}
