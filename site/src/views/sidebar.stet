// The panel of settings beside the timeline.
import ./reader_settings { ReaderSettings }

pub view Sidebar() {
  <aside class="panel sidebar" aria-label="Settings">
    <div class="settings"><ReaderSettings/></div>
  </aside>
}
