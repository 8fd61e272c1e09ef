// Each track and each outcome has an icon, so that nothing is told by color alone.
import icons { Icon }
import ../message { Track }
import ../outcome

pub view TrackIcon(track: Track) {
  match track {
    :focus => <Icon name={icons.scan}/>
    :typing => <Icon name={icons.keyboard}/>
    :notice => <Icon name={icons.message_square}/>
    :alert => <Icon name={icons.triangle_alert}/>
  }
}

pub view StatusLabel(status: outcome.Status, text: Str) {
  <span class="outcome is-{status.name}">
    match status {
      :heard => <Icon name={icons.check}/>
      :late => <Icon name={icons.clock}/>
      :stale => <Icon name={icons.hourglass}/>
      :cut => <Icon name={icons.scissors}/>
      :dropped => <Icon name={icons.ban}/>
      :unread => <Icon name={icons.ear_off}/>
    }
    {text}
  </span>
}
