import icons { Icon }
import widgets/tooltips
import ./views/form_preview { FormPreview }
import ./views/report { Report }
import ./views/speech_panel { SpeechPanel }
import ./views/timeline { Timeline }
import ./views/verdict { Verdict }

view Page() {
  <div class="app">
    <header class="masthead">
      <span class="logo"><Icon name={icons.audio_lines}/></span>
      <h1>"What Gets Read Aloud"</h1>
      <p>"See which messages a screen reader delays, cuts off or never says."</p>
    </header>
    <main class="workspace">
      <Verdict/>
      <div class="stage" id="stage"><FormPreview/><SpeechPanel/></div>
      <Timeline/>
      <Report/>
    </main>
    <tooltips.Tooltips/>
  </div>
}
