// One track of the timeline, with a clip for each of its cues.
import icons { Icon }
import ../layout { Clip, percent }
import ../message { Track }
import ../state/drag
import ../state/playback
import ../state/selection
import ../state/work
import ../time_text { seconds }
import ./symbols { TrackIcon }

// `visible` is how much time fits across the screen.
pub view TrackLane(track: Track, visible: Int) {
  live clips = layout.clips(work.scenario, track, work.span, visible / 40)
  live rows = (@clips.map(clip => clip.row).max() else 0) + 1

  <div class="lane track-{track.name}" role="group" aria-label={track.title}>
    <div class="lane-head">
      <span class="track-name"><TrackIcon track={track}/>{track.title}</span>
      <button
        class="ghost icon small"
        aria-label="Add {track.noun}"
        data-tip="Add at the playhead"
        on.click={selection.add(track, layout.on_grid(playback.time))}
      >
        <Icon name={icons.plus}/>
      </button>
    </div>
    <div
      class="lane-body cues"
      style.--rows="{@rows}"
      tabindex="-1"
      on.dblclick={
        if event.target_is_self {
          selection.add(track, layout.time_across(event.x, event.width, work.span))
        }
      }
    >
      for clip in @clips key clip.cue.id { <CueClip clip={clip}/> }
    </div>
  </div>
}

view CueClip(clip: Clip) {
  live label = layout.label_of(work.scenario, clip.cue)
  live required_mark = if clip.cue.is_required { ", required" } else { "" }
  live tie_mark = if clip.cue.is_tied() { ", tied to its field" } else { "" }

  fn press(key: KeyEvent) {
    if key.ctrl
        or key.alt
        or key.meta
        or key.key is not "ArrowLeft" | "ArrowRight" | "Delete" | "Backspace" {
      return
    }

    key.prevent_default()

    // Picking the cue ends the last burst, so each press is a step. If the page heard the press
    // too, it would do that again after the first nudge, and part that from the repeats.
    key.stop_propagation()
    if not key.repeat or selection.selected?.id != clip.cue.id { selection.select(clip.cue.id) }
    step = if key.shift { 1000 } else { 100 }
    match key.key {
      "ArrowLeft" => selection.nudge(-step, :arrow(key.key))
      "ArrowRight" => selection.nudge(step, :arrow(key.key))
      else => selection.remove()
    }
  }

  <button
    class="plain clip"
    id="cue-{clip.cue.id}"
    aria-label="{@label}, at {seconds(clip.cue.at)}{@required_mark}{@tie_mark}"
    aria-pressed={selection.selected?.id == clip.cue.id}
    on.click={selection.select(clip.cue.id)}
    on.keydown={press(event)}
    on.pointerdown={drag.begin(clip.cue, :whole, event)}
    on.pointermove={drag.move_to(event)}
    on.pointerup={drag.finish(event)}
    on.pointercancel={drag.cancel()}
    style.left="{percent(clip.cue.at, work.span)}%"
    style.width="{percent(clip.end - clip.cue.at, work.span)}%"
    style.--row="{clip.row}"
  >
    if clip.cue.is_tied() { <span class="tie"><Icon name={icons.link}/></span> }
    if clip.cue.is_required { <span class="required-tag">"Required"</span> }
    <span class="words">{@label}</span>
    if clip.cue.detail is :update(update) and update.stay is not none {
      // The empty handler makes this follow the pointer, whose moves then bubble to the clip.
      <span
        class="grip"
        on.pointerdown={
          event.stop_propagation()
          drag.begin(clip.cue, :end, event)
        }
        on.pointermove={}
      ></span>
    }
  </button>
}
