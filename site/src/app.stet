// A board for counting a chamber's votes before they're cast.
import icons { Icon }
import ./session
import ./views/board { Board }

view Page() {
  <div class="page">
    <header class="bar">
      <span class="brand"><Icon name={icons.landmark}/>"Vote Count Board"</span>
      <button
        class="ghost icon"
        aria-label="Undo"
        disabled={not session.can_undo}
        on.click={session.step_back()}
      >
        <Icon name={icons.undo_2}/>
      </button>
      <button
        class="ghost icon"
        aria-label="Redo"
        disabled={not session.can_redo}
        on.click={session.step_forward()}
      >
        <Icon name={icons.redo_2}/>
      </button>
    </header>
    <main>
      <Board/>
    </main>
  </div>
}
