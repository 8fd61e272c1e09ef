// Each track and each outcome has an icon, so that nothing is told by color alone.
import icons { Icon }
import ../message { Track }

pub view TrackIcon(track: Track) {
  match track {
    :focus => <Icon name={icons.scan}/>
    :typing => <Icon name={icons.keyboard}/>
    :notice => <Icon name={icons.message_square}/>
    :alert => <Icon name={icons.triangle_alert}/>
  }
}
