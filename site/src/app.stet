// A board for counting a chamber's votes before they're cast.
import icons { Icon }
import widgets/toasts
import ./forms
import ./session
import ./views/bloc_form { BlocForm }
import ./views/board { Board }
import ./views/hemicycle { Hemicycle }
import ./views/prospects { Prospects }
import ./views/join_form { JoinForm }
import ./views/split_form { SplitForm }
import ./views/rules_form { RulesForm }
import ./views/power_table { PowerTable }
import ./views/coalitions { Coalitions }
import ./views/new_form { NewForm }
import ./views/top_bar { TopBar }
import ./views/briefing_dialog { BriefingDialog }
import ./wording

view Page() {
  <div class="page">
    <TopBar/>
    <main>
      <Heading/>
      <Overview/>
      <Board/>
      if not session.current.blocs.is_empty() {
        <div class="findings"><PowerTable/><Coalitions/></div>
      }
    </main>
    <OpenForm/>
    <toasts.ToastList/>
  </div>
}

view Overview() {
  if session.current.blocs.is_empty() {
    <div class="panel empty">
      <h2>"The chamber is empty"</h2>
      <p>
        "Add a bloc for each party, group or independent member, and the count will appear here."
      </p>
    </div>
  } else {
    <div class="panel overview">
      <Hemicycle/>
      <Prospects/>
    </div>
  }
}

view OpenForm() {
  form = forms.shown else return

  match form {
    :add_bloc => <BlocForm key="new" existing={none}/>
    :edit_bloc(bloc) => <BlocForm key={bloc.id} existing={bloc}/>
    :split(bloc, breakaway) => <SplitForm key={bloc.id} bloc={bloc} breakaway={breakaway}/>
    :join(bloc) => <JoinForm key={bloc.id} bloc={bloc}/>
    :rules => <RulesForm/>
    :briefing => <BriefingDialog/>
    :new_chamber(list) => <NewForm key={list} first_list={list}/>
  }
}

view Heading() {
  chamber = session.current

  <header class="heading">
    <hgroup>
      <h1>{wording.motion(chamber)}</h1>
      <p id="chamber">{wording.venue(chamber)}</p>
    </hgroup>
    <div class="rules">
      <p id="rules">{wording.rules_summary(chamber.rules)}</p>
      <button class="small" aria-label="Edit the motion and rules" on.click={forms.open(:rules)}>
        <Icon name={icons.scale}/>"Rules"
      </button>
    </div>
  </header>
}
