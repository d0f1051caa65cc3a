// The form that adds a bloc, or corrects one.
import unicode
import ../forms
import ../rules/chamber { Bloc, Seats, Stance }
import ../session
import ./form_parts { FormDialog, StanceField, explain }

pub view BlocForm(existing: Bloc?) {
  var name: Text = existing?.name else ""
  var seats: Seats? = existing?.seats
  var stance: Stance = existing?.stance else :undecided
  var problem: Text? = none

  fn save() {
    @problem = session.current.taken_names(except: existing?.id).problem(unicode.trim(@name))
    if @problem is not none { return }
    size = @seats else {
      @problem = "Say how many seats the bloc has."
      return
    }

    session.change(it => match existing {
      some(bloc) => it.revise(bloc.id, unicode.trim(@name), size, @stance)
      none => it.add(unicode.trim(@name), size, @stance)
    }) catch refusal {
      @problem = explain(refusal)
      return
    }

    forms.close()

    // A card with a new stance is drawn afresh, so the dialog can't give the focus back to it.
    if existing is some(bloc) { Window.focus("menu-{bloc.id}") }
  }

  <FormDialog
    title={if existing is some(bloc) { "Edit {bloc.name}" } else { "Add a bloc" }}
    accept={if existing is none { "Add" } else { "Save" }}
    problem={@problem}
    on.accept={save()}
  >
    <label>"Name" <input value={edit @name} autocomplete="off"/></label>
    <div class="pair">
      <label>"Seats" <input inputmode="numeric" value={edit @seats}/></label>
      <StanceField stance={edit @stance}/>
    </div>
    if existing is not none {
      <p class="muted">"Changing the seats here changes the size of the chamber."</p>
    }
  </FormDialog>
}
