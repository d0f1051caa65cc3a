// The columns that blocs are dragged among.
import icons { Icon }
import extra/sortable
import ../analysis
import ../forms
import ../rules/chamber { Bloc, Stance }
import ../session
import ../spotlight
import ../wording/notes
import ../wording/verdict
import ./bloc_menu { BlocMenu }

pub view Board() {
  live lists = Stance.all.map(stance => session.current.blocs_that_are(stance))
  live board = sortable.board(@lists, bloc => bloc.id, bloc => bloc.name, on.move: drop(value))

  <div class="tools">
    <p class="muted">
      "Drag a bloc to where it stands, or use its menu to split off rebels. Leaning and undecided blocs are uncommitted."
    </p>
    <label>
      <input
        type="checkbox"
        role="switch"
        checked={analysis.basis == :leanings}
        on.change={analysis.count_leanings(checked)}
      />
      "Count the leanings"
    </label>
    <button class="small" on.click={forms.open(:add_bloc)}>
      <Icon name={icons.plus}/>"Add a bloc"
    </button>
  </div>
  <section class="board" aria-label="Where the blocs stand">
    for at, stance in Stance.all key stance {
      <div class="column" id="column-{stance.name}" data-stance={stance.name}>
        <header>
          <h3>{stance.label}</h3>
          <span class="total">{session.current.seats_that_are(stance).with_commas()}</span>
        </header>
        <sortable.Column board={@board} index={at} label={stance.label} class="blocs">
          view row(bloc) { <Card bloc={bloc}/> }
        </sortable.Column>
      </div>
    }
    if not session.current.blocs.is_empty() {
      <p class="ticker" aria-hidden="true">{verdict.headline(analysis.found)}</p>
    }
  </section>
}

fn drop(move: sortable.Move<Int>) {
  session.change(it => it.move(move.id, Stance.all[move.to.list], before: move.before))
}

// A count of zero is left off the card, since it would read as if the bloc couldn't matter at all.
fn sway(id: Int) -> Text? {
  voting = try analysis.voting_power?.get(id)
  if voting.decisive > 0 { return "Decisive {notes.times(voting)}" }
  any_choice = try analysis.any_choice_power?.get(id)
  if any_choice.decisive > 0 { "Can still matter" } else { none }
}

view Card(bloc: Bloc) {
  <div
    class="bloc"
    class.lit={spotlight.is_on(bloc.id)}
    on.pointerenter={spotlight.shine([bloc.id])}
    on.pointerleave={spotlight.clear()}
  >
    <span class="label">
      <span class="name">{bloc.name}</span>
      <span class="seats">{bloc.seats.with_commas()}</span>
      if sway(bloc.id) is some(note) { <small class="sway">{note}</small> }
    </span>
    <BlocMenu bloc={bloc}/>
  </div>
}
