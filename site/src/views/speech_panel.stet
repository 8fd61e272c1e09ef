// The words being spoken at the playhead, those still waiting, and those that are over.
import ../outcome
import ../snapshot
import ../state/playback
import ../state/work
import ../time_text { seconds }
import ./scrolling
import ./symbols { StatusLabel, TrackIcon }

// A long scenario has hundreds of past messages, and the report lists them all.
const most_past_shown = 20

pub view SpeechPanel() {
  task follow_word {
    restart on playback.time

    await next_draw()
    scrolling.keep_in_view("now", ".saying")
  }

  <section class="panel voice dark" aria-label="In the ear">
    <h2>"In the ear, at {playback.followed.speed.words_a_minute} words a minute"</h2>
    <div class="now" id="now">
      if playback.now.speaking is some(index) {
        <Speaking index={index}/>
      } else {
        <p class="spoken silence">"Silence"</p>
      }
    </div>
    <div class="lists"><Queue/><Past/></div>
  </section>
}

view Speaking(index: Size) {
  message = work.results.messages[index]
  fate = playback.followed.fates[index]
  states = snapshot.word_states(message, fate, playback.followed.speed.word_time(), playback.time)

  <p class="spoken">
    for position, word in message.words key position {
      <span class="word {states[position].name}">{word}</span>" "
    }
  </p>
  <p class="caption">
    <span class="source track-{message.track.name}">
      <TrackIcon track={message.track}/>{message.track.noun}
    </span>
    if outcome.began_stale(message, fate) { <StatusLabel status={:stale} text="Already stale"/> }
    if fate is :cut(_, _, word, _) {
      <StatusLabel status={:cut} text="Will be cut off at “{message.bare_word(word)}”"/>
    }
  </p>
}

view Queue() {
  <div class="queue" tabindex="0" role="group" aria-label="Waiting">
    <h3>"Waiting ({playback.now.queue.size})"</h3>
    if playback.now.queue.is_empty() { <p class="muted">"The queue is empty."</p> }
    <ol>
      for index in playback.now.queue {
        <Entry index={index}>
          "waited {seconds((playback.time - work.results.messages[index].at) / 100 * 100)}"
          if not playback.followed.fates[index].was_spoken() {
            <StatusLabel status={:dropped} text="Will be dropped"/>
          }
        </Entry>
      }
    </ol>
  </div>
}

view Past() {
  <div class="past" tabindex="0" role="group" aria-label="Just before">
    <h3>"Just before"</h3>
    if playback.now.past.is_empty() { <p class="muted">"Nothing yet."</p> }
    <ol>
      for index in playback.now.past[..min(playback.now.past.size, most_past_shown)] {
        ending =
          outcome.outcome_of_message(work.results.messages, index, playback.followed.fates[index])
        <Entry index={index}><StatusLabel status={ending.status} text={ending.headline}/></Entry>
      }
    </ol>
  </div>
}

view Entry(index: Size, children: view()) {
  message = work.results.messages[index]

  <li class="track-{message.track.name}">
    <span class="text">{message.text()}</span>
    <small>children()</small>
  </li>
}
