// The notice that the saved services can't be read, and the two things to do about that.
import widgets/toasts
import ./plan

action copy_text() {
  skip if running

  text = plan.saved_text() else return
  if await Clipboard.write(text) {
    toasts.show("Copied the saved text.", kind: :success)
  } else {
    toasts.show("This browser wouldn't copy the text.", kind: :error)
  }
}

fn start_afresh() {
  if not plan.start_afresh() {
    toasts.show("This browser wouldn't save the list.", kind: :error)
  }
}

pub view UnreadableNotice() {
  <div class="unreadable">
    <p role="alert">
      "Your saved services couldn't be read. Changes won't be saved until you start afresh."
    </p>
    <div class="choices">
      <button class="small" on.click={copy_text()}>"Copy the text"</button>
      <button class="small" on.click={start_afresh()}>"Start afresh"</button>
    </div>
  </div>
}
