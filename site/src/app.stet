// A board for counting a chamber's votes before they're cast.
import icons { Icon }
import widgets/dialog
import widgets/shortcuts
import widgets/toasts
import widgets/tooltips
import ./forms
import ./session
import ./views/bloc_form { BlocForm }
import ./views/board { Board }
import ./views/briefing_dialog { BriefingDialog }
import ./views/coalitions { Coalitions }
import ./views/hemicycle { Hemicycle }
import ./views/join_form { JoinForm }
import ./views/new_form { NewForm }
import ./views/power_table { PowerTable }
import ./views/prospects { Prospects }
import ./views/rules_form { RulesForm }
import ./views/split_form { SplitForm }
import ./views/top_bar { TopBar }
import ./wording
import ./wording/summary

type Shortcut = step_back | step_forward

const commands: List<shortcuts.Command<Shortcut>> = [
  shortcuts.Command { id: Shortcut.step_back, label: "Undo", keys: "mod+z" },
  shortcuts.Command { id: Shortcut.step_forward, label: "Redo", keys: "mod+shift+z" },
  shortcuts.Command { id: Shortcut.step_forward, label: "Redo", keys: "mod+y" },
]

view Page() {
  var listener = shortcuts.Listener()

  <div on.keydown={if @listener.press(event, commands) is some(shortcut) { run(shortcut) }}>
    <TopBar/>
    <main>
      if session.is_unreadable {
        <p class="alert warning" role="alert">
          "The saved chamber couldn't be read, so this is an example."
        </p>
      }
      <Heading/>
      <Overview/>
      <Board/>
      if not session.current.blocs.is_empty() {
        <div class="findings"><PowerTable/><Coalitions/></div>
      }
    </main>
    <OpenForm/>
    <dialog.ConfirmDialog/>
    <toasts.ToastList/>
    <tooltips.Tooltips/>
  </div>
}

fn run(shortcut: Shortcut) {
  match shortcut {
    :step_back => session.step_back()
    :step_forward => session.step_forward()
  }
}

view Overview() {
  if session.current.blocs.is_empty() {
    <div class="panel empty">
      <h2>"The chamber is empty"</h2>
      <p>
        "Add a bloc for each party, group or independent member, and the count will appear here."
      </p>
    </div>
  } else {
    <div class="panel overview">
      <Hemicycle/>
      <Prospects/>
    </div>
  }
}

view OpenForm() {
  form = forms.shown else return

  match form {
    :add_bloc => <BlocForm key="new" existing={none}/>
    :edit_bloc(bloc) => <BlocForm key={bloc.id} existing={bloc}/>
    :split(bloc, breakaway) => <SplitForm key={bloc.id} bloc={bloc} breakaway={breakaway}/>
    :join(bloc) => <JoinForm key={bloc.id} bloc={bloc}/>
    :rules => <RulesForm/>
    :briefing => <BriefingDialog/>
    :new_chamber(list) => <NewForm key={list} first_list={list}/>
  }
}

view Heading() {
  chamber = session.current

  <header class="heading">
    <hgroup>
      <h1>{wording.motion(chamber)}</h1>
      <p id="chamber">{wording.venue(chamber)}</p>
    </hgroup>
    <div class="rules">
      <p id="rules">{summary.of_rules(chamber.rules, chamber.seats())}</p>
      <button class="small" aria-label="Edit the motion and rules" on.click={forms.open(:rules)}>
        <Icon name={icons.scale}/>"Rules"
      </button>
    </div>
  </header>
}
