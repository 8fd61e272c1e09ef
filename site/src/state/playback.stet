// The playhead, and which of the runs the preview follows.
import ../account { Ending }
import ../reader { Run }
import ../rules { Speed }
import ../snapshot
import ./work

var wanted_time = 0
var wanted_speed: Speed? = none
pub var is_playing = false

// An edit can shorten the timeline, or take away the speed that was being followed.
pub live time = min(@wanted_time, work.span)

pub live followed: Run =
  work.results.runs.first_where(run => run.speed == @wanted_speed) else work.results.runs[0]

pub live now = snapshot.snapshot_at(work.results.messages, @followed, work.scenario.rules, @time)

pub fn seek(to: Int) {
  @is_playing = false
  @wanted_time = to.clamp(0, work.span)
}

pub fn follow(speed: Speed) { @wanted_speed = speed }

pub fn play_or_pause() {
  if not @is_playing and @time == work.span { @wanted_time = 0 }
  @is_playing = not @is_playing
}

pub fn show_ending(ending: Ending, speed: Speed) {
  follow(speed)
  seek(ending.moment)
}

// Goes to the reading that the verdict explains, or to the start if nothing fails.
pub fn show_first_failure() {
  failure = work.results.first_failure() else return seek(0)
  show_ending(
    account.ending_of(work.results, failure.cue, failure.run, failure.reading),
    failure.run.speed,
  )
}

task open_at_the_problem { show_first_failure() }

task advance {
  run while @is_playing

  var last_frame = await Window.next_frame()
  while @time < work.span {
    frame = await Window.next_frame()

    // A hidden tab gets no frames, so a long gap is treated as a pause.
    @wanted_time = @time + (frame.round() - last_frame.round()).to_int_clamped(0, 250)
    last_frame = frame
  }

  @is_playing = false
}
