// The buttons that play the timeline.
import icons { Icon }
import ../state/playback
import ../state/voice

pub view Transport() {
  <div class="row transport">
    <button class="primary play" on.click={playback.play_or_pause()}>
      if playback.is_playing {
        <Icon name={icons.pause}/>"Pause"
      } else {
        <Icon name={icons.play}/>"Play"
      }
    </button>
    <button
      class="ghost icon"
      aria-label="Back to the start"
      data-tip="Back to the start"
      on.click={playback.seek(0)}
    >
      <Icon name={icons.skip_back}/>
    </button>
    <span class="clock">"{(F64(playback.time) / 1000.0).to_fixed(2)} s"</span>
    <label>
      <input type="checkbox" role="switch" checked={voice.is_on} on.change={voice.switch(checked)}/>
      "Sound"
    </label>
  </div>
}
