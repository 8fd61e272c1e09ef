import icons { Icon }
import widgets/dialog
import widgets/shortcuts { Command }
import widgets/toasts
import widgets/tooltips
import ./state/drag
import ./state/search { Searcher, WorkerSearcher }
import ./state/voice { BrowserVoice, Voice }
import ./state/work
import ./views/form_preview { FormPreview }
import ./views/report { Report }
import ./views/sidebar { Sidebar }
import ./views/speech_panel { SpeechPanel }
import ./views/timeline { Timeline }
import ./views/toolbar { Toolbar }
import ./views/unreadable_work { UnreadableWork }
import ./views/verdict { Verdict }

with Searcher = WorkerSearcher {}
with Voice = BrowserVoice {}

type Shortcut = undo | redo

const commands: List<Command<Shortcut>> = [
  Command { id: Shortcut.undo, label: "Undo", keys: "mod+z" },
  Command { id: Shortcut.redo, label: "Redo", keys: "mod+shift+z" },
]

var listener = shortcuts.Listener()

fn press(key: KeyEvent) {
  work.hold_key(key)
  if key.key == "Escape" { drag.cancel() }
  shortcut = @listener.press(key, commands) else return
  match shortcut {
    :undo => work.undo_change()
    :redo => work.redo_change()
  }
}

view Page() {
  // A key can be let go unheard, in another window, so the pointer releases it too.
  <div
    class="app"
    on.keydown={press(event)}
    on.keyup={work.release_key()}
    on.pointerdown={work.release_key()}
  >
    <header class="masthead">
      <span class="logo"><Icon name={icons.audio_lines}/></span>
      <h1>"What Gets Read Aloud"</h1>
      <p>"See which messages a screen reader delays, cuts off or never says."</p>
      <Toolbar/>
    </header>
    <UnreadableWork/>
    <main class="workspace">
      <Verdict/>
      <div class="stage" id="stage"><FormPreview/><SpeechPanel/></div>
      <Timeline/>
      <Sidebar/>
      <Report/>
    </main>
    <dialog.ConfirmDialog/>
    <toasts.ToastList/>
    <tooltips.Tooltips/>
  </div>
}
