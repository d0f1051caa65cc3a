// How often each uncommitted bloc is decisive.
import fields
import extra/data_table
import ../analysis
import ../rules/chamber { Stance }
import ../rules/power { Options, Power }
import ../spotlight
import ../wording
import ../wording/notes

data Row { id: Int, name: Text, stance: Stance, seats: Int, voting: Power?, any_choice: Power? }
Row is fields.Fields

pub view PowerTable() {
  choosers = wording.choosers(analysis.basis)

  <section class="panel" id="power">
    <h2>"Who is decisive?"</h2>
    if not analysis.is_open {
      <p class="muted">
        "Nobody. No {choosers} bloc can change whether the motion passes{wording.proviso(analysis.basis)}."
      </p>
    } else if analysis.voting_power is none {
      <p class="muted">
        {notes.too_many_blocs(analysis.counted, Options.for_or_against.max_blocs)}
      </p>
    } else {
      if notes.why_none_is_decisive(analysis.counted) is some(reason) {
        <p class="alert warning">{reason}</p>
      }
      <p class="muted">
        "Every line-up of the other {choosers} blocs is tried. A bloc is decisive in one if the result then hangs on its own choice."
      </p>
      <Counts/>
      <p class="muted footnote">
        "These are counts and not odds. Each bloc acts as one, so a bloc with none may still matter if another splits. "
        if analysis.any_choice_power is none {
          "With {Options.any_choice.max_blocs} {choosers} blocs or fewer, abstaining and staying away are counted too."
        } else {
          "The last column also lets blocs abstain or stay away."
        }
      </p>
    }
  </section>
}

view Counts() {
  live rows = analysis.counted_chamber.uncommitted_blocs().map(bloc => Row {
    id: bloc.id,
    name: bloc.name,
    stance: bloc.stance,
    seats: bloc.seats,
    voting: analysis.voting_power?.get(bloc.id),
    any_choice: analysis.any_choice_power?.get(bloc.id),
  })

  live columns = [
    data_table.column("name", "Bloc"),
    data_table.column("seats", "Seats", numeric: true),
    data_table.column("voting.decisive", "Voting either way"),
    data_table.column(
      "any_choice.decisive",
      "Or sitting it out",
      hidden: analysis.any_choice_power is none,
    ),
  ]
  live table = data_table.table(@rows, row => "{row.id}", @columns, default_sort: "-seats")

  <data_table.Table table={@table} label="How often each bloc is decisive" class="counts">
    view cell(row, field) {
      match field {
        "name" => {
          <span
            class="who"
            data-stance={row.stance.name}
            on.pointerenter={spotlight.shine([row.id])}
            on.pointerleave={spotlight.clear()}
          >
            {row.name}
          </span>
        }
        "seats" => "{row.seats.with_commas()}"
        "voting.decisive" => <Meter power={row.voting}/>
        else => <Meter power={row.any_choice}/>
      }
    }
  </data_table.Table>
}

view Meter(power: Power?) {
  counted = power else return

  <span class="meter">
    {notes.times(counted)}
    <span class="well" aria-hidden="true">
      <span style.width="{F64(counted.decisive) * 100.0 / F64(counted.line_ups)}%"></span>
    </span>
  </span>
}
