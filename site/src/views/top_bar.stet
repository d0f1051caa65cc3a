// The bar along the top, with what applies to the whole chamber.
import icons { Icon }
import uploads
import widgets/menus
import ../files
import ../forms
import ../samples { Sample }
import ../session

pub view TopBar() {
  <header class="bar">
    <span class="brand">
      <Icon name={icons.landmark}/><span class="wide-only">"Vote Count Board"</span>
    </span>
    <menus.Menu class="ghost" aria-label="Examples">
      view label() { <Icon name={icons.library}/><Caption text="Examples"/> }
      for sample in Sample.all {
        <menus.MenuItem on.click={open_example(sample)}>{sample.label}</menus.MenuItem>
      }
    </menus.Menu>
    <button class="ghost" aria-label="New chamber" on.click={forms.open(:new_chamber(""))}>
      <Icon name={icons.file_plus}/><Caption text="New"/>
    </button>
    <uploads.FileButton
      class="ghost"
      aria-label="Open a file"
      data-tip="Open a saved chamber, or a CSV list of blocs"
      accept=".json,.csv,.tsv,.txt"
      multiple={false}
      on.files={for file in value { files.open(file) }}
    >
      <Icon name={icons.folder_open}/><Caption text="Open"/>
    </uploads.FileButton>
    <button
      class="ghost"
      aria-label="Save to a file"
      data-tip="Save this chamber to a file"
      on.click={files.save()}
    >
      <Icon name={icons.download}/><Caption text="Save"/>
    </button>
    <button
      class="ghost"
      aria-label="Briefing"
      disabled={session.current.blocs.is_empty()}
      on.click={forms.open(:briefing)}
    >
      <Icon name={icons.scroll_text}/><Caption text="Briefing"/>
    </button>
    <span class="divider"></span>
    <button
      class="ghost icon"
      aria-label="Undo"
      data-tip="Undo"
      data-tip-keys="Ctrl+Z"
      disabled={not session.can_undo}
      on.click={session.step_back()}
    >
      <Icon name={icons.undo_2}/>
    </button>
    <button
      class="ghost icon"
      aria-label="Redo"
      data-tip="Redo"
      data-tip-keys="Ctrl+Shift+Z"
      disabled={not session.can_redo}
      on.click={session.step_forward()}
    >
      <Icon name={icons.redo_2}/>
    </button>
  </header>
}

action open_example(sample: Sample) {
  skip if running

  _ = await session.replace_with(sample.chamber())
}

view Caption(text: Str) {
  <span class="wide-only">{text}</span>
}
