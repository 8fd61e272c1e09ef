// The panel of settings beside the timeline.
import widgets/tabs
import ../state/selection { Pane }
import ./cue_editor { CueEditor }
import ./form_editor { FormEditor }
import ./reader_settings { ReaderSettings }

pub view Sidebar() {
  <aside class="panel sidebar" aria-label="Settings">
    <tabs.Tabs
      id="panes"
      aria-label="Kinds of settings"
      items={Pane.all}
      selected={selection.pane}
      on.select={selection.show(value)}
    >
      view label(pane) { {pane.label} }
    </tabs.Tabs>
    <tabs.Panel id="panes" class="settings">
      match selection.pane {
        :reader => <ReaderSettings/>
        :form => <FormEditor/>
        :cue => if selection.selected is some(cue) {
          <CueEditor key={cue.id} cue={cue}/>
        } else {
          <p class="empty">
            "Pick an event on the timeline, or add one with the + beside a track."
          </p>
        }
      }
    </tabs.Panel>
  </aside>
}
