// The tracks of cues, above a lane of speech for each speed.
import icons { Icon }
import page
import ../layout { percent }
import ../message { Track }
import ../state/playback
import ../state/work
import ../time_text { seconds }
import ./scrolling
import ./speech_lane { SpeechLane }
import ./track_lane { TrackLane }
import ./transport { Transport }

const max_zoom = 16

var zoom = 1

pub view Timeline() {
  live visible = work.span / @zoom
  live tick_gap = layout.tick_gap(@visible)

  task follow_playhead {
    restart on playback.time, @zoom

    await next_draw()
    heads = page.rect(".lane-head") else return
    scrolling.keep_in_view_sideways("scroller", ".playhead", heads.width)
  }

  <section class="timeline panel" aria-label="Timeline">
    <div class="row controls">
      <Transport/>
      <p class="hint wide-only">"Drag an event to move it, or the ruler to scrub."</p>
      <ZoomButtons/>
    </div>
    <div class="scroller" id="scroller">
      <div class="lanes" style.--zoom="{@zoom}" style.--tick="{percent(@tick_gap, work.span)}%">
        <Ruler gap={@tick_gap}/>
        for track in Track.all { <TrackLane track={track} visible={@visible}/> }
        <div class="lane divider"><h2 class="lane-head">"What’s heard"</h2><Legend/></div>
        for run in work.results.runs { <SpeechLane run={run}/> }
        <div class="playhead-range">
          <div class="playhead" style.left="{percent(playback.time, work.span)}%"></div>
        </div>
      </div>
    </div>
  </section>
}

view ZoomButtons() {
  <div class="zoom">
    <button
      class="ghost icon"
      aria-label="Zoom out"
      data-tip="Zoom out"
      disabled={@zoom == 1}
      on.click={@zoom /= 2}
    >
      <Icon name={icons.zoom_out}/>
    </button>
    <button
      class="ghost icon"
      aria-label="Zoom in"
      data-tip="Zoom in"
      disabled={@zoom == max_zoom}
      on.click={@zoom *= 2}
    >
      <Icon name={icons.zoom_in}/>
    </button>
  </div>
}

view Ruler(gap: Int) {
  <div class="lane divider">
    <h2 class="lane-head">"What happens"</h2>
    <div class="ruler" id="ruler">
      for index in 0..work.span.ceil_div(gap) {
        <span aria-hidden="true" style.left="{percent(index * gap, work.span)}%">
          {seconds(index * gap)}
        </span>
      }
      <input
        class="scrubber"
        type="range"
        aria-label="Playhead"
        aria-valuetext={seconds(playback.time)}
        min="0"
        max={work.span}
        step="50"
        value={playback.time}
        on.input={playback.seek(value)}
      />
    </div>
  </div>
}

view Legend() {
  <ul class="legend" aria-hidden="true">
    <li class="key-spoken">"spoken"</li>
    <li class="key-waiting">"waiting"</li>
    <li class="key-stale">"stale"</li>
    <li class="key-lost">"cut off or dropped"</li>
  </ul>
}
