// The form that splits some members off from their bloc.
import unicode
import ../forms { Breakaway }
import ../rules/chamber { Bloc, Seats, Stance }
import ../session
import ./form_parts { FormDialog, StanceField, explain }

table likely_stance(breakaway: Breakaway, from: Stance) -> Stance {
  :abstainers | _                           => :abstaining
  :rebels     | :firmly_for or :leaning_for => :firmly_against
  :rebels     | _                           => :firmly_for
}

pub view SplitForm(bloc: Bloc, breakaway: Breakaway) {
  var name = session.current.taken_names().unused("{bloc.name} {breakaway.name}")
  var seats: Seats? = 1
  var stance = likely_stance(breakaway, bloc.stance)
  var problem: Text? = none

  fn split() {
    size = @seats else {
      @problem = "Say how many members split off."
      return
    }

    session.change(it => it.split(bloc.id, unicode.trim(@name), size, @stance)) catch refusal {
      @problem = explain(refusal)
      return
    }

    forms.close()
  }

  <FormDialog title="Split {bloc.name}" accept="Split" problem={@problem} on.accept={split()}>
    <div class="pair">
      <label>"Members" <input inputmode="numeric" value={edit @seats}/></label>
      <StanceField stance={edit @stance}/>
    </div>
    <input
      type="range"
      aria-label="Members, by slider"
      min="1"
      max={bloc.seats - 1}
      value={Int(@seats else 1)}
      on.input={@seats = Seats.of(value)}
    />
    <label>"Name" <input value={edit @name} autocomplete="off"/></label>
    <p class="muted" id="split-preview">
      if @seats is some(leaving) and leaving < bloc.seats {
        "{bloc.name} keeps {(bloc.seats - Int(leaving)).with_commas()} of its {bloc.seats.with_commas()} seats."
      } else {
        "Up to {(Int(bloc.seats) - 1).with_commas()} can split off."
      }
    </p>
  </FormDialog>
}
