// A warning that the work in this browser couldn't be read, with a way to take it out.
import browser
import ../state/work

fn save_as_file() {
  text = work.saved_text() else return
  Files.download(File([text], "what-gets-read-aloud-unreadable.json"))
}

pub view UnreadableWork() {
  if not work.is_unreadable { return }

  <div class="alert warning row unreadable" role="alert">
    <span>
      "The work that was saved in this browser couldn’t be read, so this is an example. Your first change will take its place."
    </span>
    <button on.click={save_as_file()}>"Save it as a file"</button>
  </div>
}
