import icons { Icon }
import widgets/toasts
import widgets/tooltips
import ./views/form_preview { FormPreview }
import ./views/report { Report }
import ./views/sidebar { Sidebar }
import ./views/speech_panel { SpeechPanel }
import ./views/timeline { Timeline }
import ./views/toolbar { Toolbar }
import ./views/verdict { Verdict }

view Page() {
  <div class="app">
    <header class="masthead">
      <span class="logo"><Icon name={icons.audio_lines}/></span>
      <h1>"What Gets Read Aloud"</h1>
      <p>"See which messages a screen reader delays, cuts off or never says."</p>
      <Toolbar/>
    </header>
    <main class="workspace">
      <Verdict/>
      <div class="stage" id="stage"><FormPreview/><SpeechPanel/></div>
      <Timeline/>
      <Sidebar/>
      <Report/>
    </main>
    <toasts.ToastList/>
    <tooltips.Tooltips/>
  </div>
}
