// A board for counting a chamber's votes before they're cast.
import icons { Icon }
import ./session
import ./views/board { Board }
import ./views/hemicycle { Hemicycle }
import ./views/prospects { Prospects }
import ./wording

view Page() {
  <div class="page">
    <header class="bar">
      <span class="brand"><Icon name={icons.landmark}/>"Vote Count Board"</span>
      <button
        class="ghost icon"
        aria-label="Undo"
        disabled={not session.can_undo}
        on.click={session.step_back()}
      >
        <Icon name={icons.undo_2}/>
      </button>
      <button
        class="ghost icon"
        aria-label="Redo"
        disabled={not session.can_redo}
        on.click={session.step_forward()}
      >
        <Icon name={icons.redo_2}/>
      </button>
    </header>
    <main>
      <Heading/>
      <div class="panel overview">
        <Hemicycle/>
        <Prospects/>
      </div>
      <Board/>
    </main>
  </div>
}

view Heading() {
  chamber = session.current

  <header class="heading">
    <hgroup>
      <h1>
        {if chamber.motion.is_blank() { "Untitled motion" } else { chamber.motion }}
      </h1>
      <p id="chamber">"{chamber.name}, {Int(chamber.seats()).with_noun("seat", "seats")}"</p>
    </hgroup>
    <p id="rules">{wording.rules_summary(chamber.rules)}</p>
  </header>
}
