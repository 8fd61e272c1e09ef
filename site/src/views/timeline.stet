// The tracks of cues, above a lane of speech for each speed.
import ../layout { percent }
import ../message { Track }
import ../outcome { seconds }
import ../state/playback
import ../state/work
import ./speech_lane { SpeechLane }
import ./track_lane { TrackLane }
import ./transport { Transport }

pub view Timeline() {
  live tick_gap = layout.tick_gap(work.span)

  <section class="timeline panel" aria-label="Timeline">
    <div class="row controls">
      <Transport/>
      <p class="hint end wide-only">"Drag an event to move it, or the ruler to scrub."</p>
    </div>
    <div class="scroller">
      <div class="lanes" style.--tick="{percent(@tick_gap, work.span)}%">
        <Ruler gap={@tick_gap}/>
        for track in Track.all { <TrackLane track={track} visible={work.span}/> }
        <div class="lane divider"><h2 class="lane-head">"What’s heard"</h2><Legend/></div>
        for run in work.results.runs { <SpeechLane run={run}/> }
        <div class="playhead-range">
          <div class="playhead" style.left="{percent(playback.time, work.span)}%"></div>
        </div>
      </div>
    </div>
  </section>
}

view Ruler(gap: Int) {
  <div class="lane divider">
    <h2 class="lane-head">"What happens"</h2>
    <div class="ruler" id="ruler">
      for index in 0..work.span.ceil_div(gap) {
        <span aria-hidden="true" style.left="{percent(index * gap, work.span)}%">
          {seconds(index * gap)}
        </span>
      }
      <input
        class="scrubber"
        type="range"
        aria-label="Playhead"
        aria-valuetext={seconds(playback.time)}
        min="0"
        max={work.span}
        step="50"
        value={playback.time}
        on.input={playback.seek(value)}
      />
    </div>
  </div>
}

view Legend() {
  <ul class="legend" aria-hidden="true">
    <li class="key-spoken">"spoken"</li>
    <li class="key-waiting">"waiting"</li>
    <li class="key-stale">"stale"</li>
    <li class="key-lost">"cut off or dropped"</li>
  </ul>
}
