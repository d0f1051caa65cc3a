// The smallest combinations of uncommitted blocs that would pass the motion, or stop it.
import widgets/tabs
import ../analysis
import ../rules/chamber { Stance }
import ../rules/combinations { Combination, max_blocs, smallest }
import ../rules/outlook { Goal, members_needed }
import ../session
import ../spotlight
import ../wording
import ../wording/notes

const shown_at_first = 8

table stance_for(goal: Goal) -> Stance {
  :pass  => :firmly_for
  :block => :firmly_against
}

pub view Coalitions() {
  var goal = Goal.pass

  <section class="panel" id="coalitions">
    <header>
      <h2>"Smallest winning combinations"</h2>
      <tabs.Tabs
        id="goals"
        aria-label="Winning for"
        items={Goal.all}
        selected={@goal}
        on.select={@goal = value}
      >
        view label(goal) { "To {goal.name}" }
      </tabs.Tabs>
    </header>
    <tabs.Panel id="goals" class="answer"><Answer key={@goal} goal={@goal}/></tabs.Panel>
  </section>
}

view Answer(goal: Goal) {
  live needed =
    members_needed(analysis.counted_chamber.rules, analysis.counted_chamber.count(), goal)

  <p class="muted">{notes.requirement(goal, @needed, analysis.basis)}</p>
  if @needed is some(members) and members > 0 {
    if smallest(analysis.counted_chamber, goal) is some(found) {
      <Listing goal={goal} combinations={found}/>
    } else {
      <p class="muted">{notes.too_many_blocs(analysis.counted, max_blocs)}</p>
    }
  }
}

view Listing(goal: Goal, combinations: [Combination]) {
  var shows_all = false
  live shown = if @shows_all { combinations.size } else { min(combinations.size, shown_at_first) }

  <ol>
    for combination in combinations[..@shown] key combination.blocs.map(bloc => bloc.id) {
      <Entry goal={goal} combination={combination}/>
    }
  </ol>
  if combinations.size > shown_at_first {
    <button class="ghost small" on.click={@shows_all = not @shows_all}>
      if @shows_all { "Show fewer" } else { "Show all {combinations.size}" }
    </button>
  }
}

view Entry(goal: Goal, combination: Combination) {
  <li
    on.pointerenter={spotlight.shine(combination.blocs.map(bloc => bloc.id))}
    on.pointerleave={spotlight.clear()}
  >
    <div class="partners">
      for bloc in combination.blocs {
        <span class="partner" data-stance={bloc.stance.name}>
          "{bloc.name} "<b>{bloc.seats.with_commas()}</b>
        </span>
      }
    </div>
    <span class="sum">{wording.seats(combination.seats())}</span>
    <button
      class="small"
      aria-label="Try {notes.partners(combination)}"
      on.click={commit(combination, goal)}
    >
      "Try"
    </button>
  </li>
}

// Moves the blocs on the board, as one step that can be undone.
fn commit(combination: Combination, goal: Goal) {
  session.change(it => for bloc in combination.blocs { it.move(bloc.id, stance_for(goal)) })
  Window.focus("verdict")
}
