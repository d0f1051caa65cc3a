// Shows the briefing, and copies it.
import widgets/dialog
import widgets/toasts
import ../analysis
import ../briefing
import ../forms
import ../session

pub view BriefingDialog() {
  live text = briefing.write(session.current, basis: analysis.basis)

  <dialog.Dialog class="briefing" aria-label="Briefing" on.close={forms.close()}>
    <form on.submit={copy_text(@text)}>
      <h2>"Briefing"</h2>
      <pre tabindex="0" role="group" aria-label="The briefing's text">{@text}</pre>
      <footer>
        <button type="button" on.click={forms.close()}>"Close"</button>
        <button class="primary" autofocus>"Copy"</button>
      </footer>
    </form>
  </dialog.Dialog>
}

action copy_text(text: Text) {
  skip if running

  if await Clipboard.write(text) {
    toasts.show("The briefing is copied.", kind: :success)
  } else {
    toasts.show(
      "This browser wouldn't copy it. Select the text, and copy it by hand.",
      kind: :error,
    )
  }
}
