// The menu on each bloc's card.
import icons { Icon }
import widgets/menus
import widgets/toasts
import ../forms { Breakaway }
import ../rules/chamber { Bloc, Stance }
import ../session
import ../wording

pub view BlocMenu(bloc: Bloc) {
  <menus.Menu id="menu-{bloc.id}" class="ghost icon small" aria-label="Options for {bloc.name}">
    view label() { <Icon name={icons.ellipsis_vertical}/> }
    <menus.Submenu>
      view label() { <Icon name={icons.move_horizontal}/>"Move to" }
      for stance in Stance.all {
        <menus.RadioItem checked={stance == bloc.stance} on.click={move(bloc, stance)}>
          {stance.label}
        </menus.RadioItem>
      }
    </menus.Submenu>
    <hr/>
    for breakaway in Breakaway.all {
      <menus.MenuItem disabled={bloc.seats == 1} on.click={forms.open(:split(bloc, breakaway))}>
        <Icon name={icons.split}/>"Split off {breakaway.name}…"
      </menus.MenuItem>
    }
    if bloc.split_from is some(id) and session.current.bloc(id) is some(parent) {
      <menus.MenuItem on.click={rejoin(bloc, parent)}>
        <Icon name={icons.merge}/>"Rejoin {parent.name}"
      </menus.MenuItem>
    }
    <menus.MenuItem disabled={session.current.blocs.size == 1} on.click={forms.open(:join(bloc))}>
      <Icon name={icons.merge}/>"Join another bloc…"
    </menus.MenuItem>
    <hr/>
    <menus.MenuItem on.click={forms.open(:edit_bloc(bloc))}>
      <Icon name={icons.pencil}/>"Edit…"
    </menus.MenuItem>
    <menus.MenuItem on.click={remove(bloc)}><Icon name={icons.trash_2}/>"Remove"</menus.MenuItem>
  </menus.Menu>
}

fn move(bloc: Bloc, stance: Stance) {
  if stance == bloc.stance { return }
  session.change(it => it.move(bloc.id, stance))

  // The card is drawn afresh in its new column, so the focus has to follow it there.
  Window.focus("menu-{bloc.id}")
}

fn rejoin(bloc: Bloc, parent: Bloc) {
  session.change(it => it.join(bloc.id, parent.id))
  Window.focus("menu-{parent.id}")
}

fn remove(bloc: Bloc) {
  session.change(it => it.remove(bloc.id))
  toasts.show("Removed {bloc.name} and its {wording.seats(bloc.seats)}.")
}
