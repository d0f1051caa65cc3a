// The menu on each bloc's card.
import icons { Icon }
import widgets/menus
import widgets/toasts
import ../forms
import ../rules/chamber { Bloc, Stance }
import ../session

pub view BlocMenu(bloc: Bloc) {
  <menus.Menu id="menu-{bloc.id}" class="ghost icon small" aria-label="Options for {bloc.name}">
    view label() { <Icon name={icons.ellipsis_vertical}/> }
    <menus.Submenu>
      view label() { <Icon name={icons.move_horizontal}/>"Move to" }
      for stance in Stance.all {
        <menus.RadioItem checked={stance == bloc.stance} on.click={move(bloc, stance)}>
          {stance.label}
        </menus.RadioItem>
      }
    </menus.Submenu>
    <menus.MenuItem on.click={forms.open(:edit_bloc(bloc))}>
      <Icon name={icons.pencil}/>"Edit…"
    </menus.MenuItem>
    <menus.MenuItem on.click={remove(bloc)}><Icon name={icons.trash_2}/>"Remove"</menus.MenuItem>
  </menus.Menu>
}

fn move(bloc: Bloc, stance: Stance) {
  if stance == bloc.stance { return }
  session.change(it => it.move(bloc.id, stance))

  // The card is drawn afresh in its new column, so the focus has to follow it there.
  Window.focus("menu-{bloc.id}")
}

fn remove(bloc: Bloc) {
  session.change(it => it.remove(bloc.id))
  toasts.show("Removed {bloc.name} and its {Int(bloc.seats).with_noun("seat", "seats")}.")
}
