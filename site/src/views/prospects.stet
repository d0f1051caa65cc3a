// The verdict, the best and worst cases, and whether enough members will attend.
import icons { Icon }
import ../analysis
import ../rules/chamber { Stance }
import ../rules/outlook { Verdict }
import ../scenarios { Scenario, scenarios }
import ../session
import ../wording
import ../wording/quorum
import ../wording/verdict

table tone_of(found: Verdict) -> Literal {
  :certain(:passes)        => "won"
  :open or :certain(:tied) => "open"
  _                        => "lost"
}

pub view Prospects() {
  live rules = session.current.rules

  <section class="prospects" aria-label="Prospects" data-conditions="{@rules.conditions.size}">
    <div
      id="verdict"
      tabindex="-1"
      class="verdict"
      role="status"
      data-tone={tone_of(analysis.found.answer)}
    >
      <h2>{verdict.headline(analysis.found)}</h2>
      <p>{verdict.explanation(session.current, analysis.basis)}</p>
    </div>
    <ul class="scenarios">
      for scenario in scenarios(session.current, analysis.basis) {
        <ScenarioRow scenario={scenario}/>
      }
    </ul>
    if quorum.report(session.current, analysis.basis) is some(report) {
      <p class="quorum" data-state={report.state.name}>
        <Icon name={if report.state == :assured { icons.user_check } else { icons.user_x }}/>
        <span><b>"{report.headline} "</b>{report.figures}</span>
      </p>
    }
  </section>
}

view ScenarioRow(scenario: Scenario) {
  division = scenario.division

  <li data-tone={tone_of(:certain(scenario.outcome))}>
    <div class="premise"><b>{scenario.title}</b><small>{scenario.premise}</small></div>
    <div class="gauge">
      <div class="track" aria-hidden="true">
        <Segment stance={:firmly_for} members={division.ayes}/>
        <Segment stance={:firmly_against} members={division.noes}/>
        <Segment stance={:abstaining} members={division.abstaining}/>
        <Segment stance={:absent} members={division.absent}/>
        <span class="post" style.left="{percent(scenario.ayes_needed, division.seats())}%"></span>
      </div>
      <small class="figures">{scenario.figures(session.current.rules)}</small>
    </div>
    <div class="result">
      <b class="score">{scenario.score()}</b>
      <small class="outcome">{wording.outcome_label(scenario.outcome)}</small>
    </div>
    if scenario.why_defeated is some(why) { <small class="missed">{why}</small> }
  </li>
}

view Segment(stance: Stance, members: Int) {
  <span class="segment" data-stance={stance.name} style.flex-grow={members}></span>
}

// More ayes may be needed than there are seats, and then the post stands at the end of the track.
fn percent(part: Int, whole: Int) -> F64 {
  if part >= whole { 100.0 } else { F64(part) * 100.0 / F64(whole) }
}
