// One track of the timeline, with a clip for each of its cues.
import ../layout { Clip, percent }
import ../message { Track }
import ../state/work
import ./symbols { TrackIcon }

// `visible` is how much time fits across the screen.
pub view TrackLane(track: Track, visible: Int) {
  live clips = layout.clips(work.scenario, track, work.span, visible / 40)
  live rows = (@clips.map(clip => clip.row).max() else 0) + 1

  <div class="lane track-{track.name}" role="group" aria-label={track.title}>
    <div class="lane-head">
      <span class="track-name"><TrackIcon track={track}/>{track.title}</span>
    </div>
    <div class="lane-body cues" style.--rows="{@rows}">
      for clip in @clips key clip.cue.id { <CueClip clip={clip}/> }
    </div>
  </div>
}

view CueClip(clip: Clip) {
  live label = layout.label_of(work.scenario, clip.cue)

  <div
    class="clip"
    style.left="{percent(clip.cue.at, work.span)}%"
    style.width="{percent(clip.end - clip.cue.at, work.span)}%"
    style.--row="{clip.row}"
  >
    if clip.cue.is_required { <span class="required-tag">"Required"</span> }
    <span class="words">{@label}</span>
  </div>
}
