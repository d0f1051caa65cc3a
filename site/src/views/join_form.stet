// The form that folds one bloc into another.
import ../forms
import ../rules/chamber { Bloc }
import ../session
import ./form_parts { FormDialog, explain }

pub view JoinForm(bloc: Bloc) {
  var chosen: Int? = none
  var problem: Text? = none
  live others = session.current.blocs.filter(other => other.id != bloc.id)

  fn join() {
    into = @chosen else {
      @problem = "Choose the bloc to join."
      return
    }

    session.change(it => it.join(bloc.id, into)) catch refusal {
      @problem = explain(refusal)
      return
    }

    forms.close()
    Window.focus("menu-{into}")
  }

  <FormDialog
    title="Join {bloc.name} to another bloc"
    accept="Join"
    problem={@problem}
    on.accept={join()}
  >
    <label>
      "Bloc to join"
      <select value={edit @chosen}>
        <option value="">"Choose…"</option>
        for other in @others { <option value={other.id}>{other.name}</option> }
      </select>
    </label>
    <p class="muted" id="join-preview">
      if @others.first_where(other => other.id == @chosen) is some(into) {
        "{into.name} will have {(Int(into.seats) + bloc.seats).with_commas()} seats, under “{into.stance.label}”."
      } else {
        "Its members take that bloc's name and stance."
      }
    </p>
  </FormDialog>
}
