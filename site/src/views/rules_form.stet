// The form for the chamber's name, the motion and the voting rules.
import unicode
import ../entries { Kind, QuorumEntry, ShareEntry }
import ../forms
import ../rules/voting { Base, Condition, Rules, Term, TieRule, more_than_half }
import ../session
import ../wording
import ../wording/previews
import ./conditions { ConditionFields, rows_of }
import ./form_parts { BaseOptions, CheckedForm, Reading, ShareFields, TitleFields, title_problem }

table Preset | label: Str | share: (Term, Term) | base: Base | tie: TieRule
    | conditions: List<Condition> {
  simple       | "Simple majority"   | (1, 2) | :votes_cast | :falls   | []
  absolute     | "Absolute majority" | (1, 2) | :all_seats  | :falls   | []
  three_fifths | "Three fifths"      | (3, 5) | :all_seats  | :carries | []
  two_thirds   | "Two thirds"        | (2, 3) | :votes_cast | :carries | []
  double       | "Double majority"   | (2, 3) | :votes_cast | :carries | [:share(more_than_half, :all_seats)]
}

table quorum_label(kind: Kind) -> Str {
  :at_least  => "At least a share of all seats"
  :more_than => "More than a share of all seats"
  :number    => "A number of members"
}

pub view RulesForm() {
  var name = copy session.current.name
  var motion = copy session.current.motion
  var numerator: Term? = session.current.rules.share.numerator
  var denominator: Term? = session.current.rules.share.denominator
  var base = session.current.rules.base
  var tie = session.current.rules.tie
  var rows = rows_of(session.current.rules.conditions)
  var quorum = entries.of_quorum(session.current.rules)
  var abstainers_make_quorum = session.current.rules.abstainers_make_quorum

  live entered = read_fields()

  fn read_fields() -> Reading<Rules> {
    if title_problem(@motion, @name, was: session.current) is some(problem) {
      return :refused(problem)
    }

    share = ShareEntry { numerator: @numerator, denominator: @denominator }.share() catch _ {
      return :refused("The share has to be a fraction of at most 1, such as 2/3.")
    }

    var conditions = List<Condition>()
    for at, row in @rows {
      conditions.push(row.entry.condition() catch fault {
        return :refused("Condition {at + 1} {fault.complaint}")
      })
    }

    quorum_share = @quorum.portion() catch fault { return :refused("The quorum {fault.complaint}") }

    :read(Rules {
      share,
      base: @base,
      tie: @tie,
      conditions,
      quorum: @quorum.number(),
      quorum_share,
      abstainers_make_quorum: @abstainers_make_quorum,
    })
  }

  fn use_preset(preset: Preset) {
    (@numerator, @denominator) = preset.share
    (@base, @tie) = (preset.base, preset.tie)
    @rows = rows_of(preset.conditions)
  }

  fn is_preset(preset: Preset) -> Bool {
    @numerator == preset.share.0
      and @denominator == preset.share.1
      and @base == preset.base
      and @tie == preset.tie
      and (@rows.map(row => row.entry.condition()) catch _ { return false }) == preset.conditions
  }

  fn save(rules: Rules) {
    session.change(
      it => (it.name, it.motion, it.rules) = (unicode.trim(@name), unicode.trim(@motion), rules)
    )
    forms.close()
  }

  <CheckedForm
    title="Motion and rules"
    accept="Save"
    is_long
    reading={@entered}
    on.accept={save(value)}
  >
    <TitleFields motion={edit @motion} name={edit @name}/>
    <div class="presets" role="group" aria-label="Common rules">
      for preset in Preset.all {
        <button
          type="button"
          class="small"
          aria-pressed={is_preset(preset)}
          on.click={use_preset(preset)}
        >
          {preset.label}
        </button>
      }
    </div>
    <div class="pair">
      <ShareGroup label="Share needed">
        // Unlike ShareFields, these are tied to Terms, so one that's out of range stops the form.
        <input aria-label="Numerator" inputmode="numeric" value={edit @numerator}/>
        <b>"/"</b>
        <input aria-label="Denominator" inputmode="numeric" value={edit @denominator}/>
      </ShareGroup>
      <label>"Out of" <select value={edit @base}><BaseOptions/></select></label>
    </div>
    <label>
      "On a tie, with exactly that share for"
      <select value={edit @tie}>
        for tie in TieRule.all {
          <option value={tie.name}>{wording.tie_label(tie)}</option>
        }
      </select>
    </label>
    <ConditionFields rows={edit @rows}/>
    <QuorumFields entry={edit @quorum}/>
    <label>
      <input type="checkbox" checked={edit @abstainers_make_quorum}/>
      "Abstainers count toward it"
    </label>
    if @entered is :read(rules) and session.current.seats() > 0 {
      <p class="preview" id="rules-preview">
        {previews.full_house(rules, session.current.seats())}
      </p>
    }
  </CheckedForm>
}

view QuorumFields(edit entry: QuorumEntry) {
  <div class="pair quorum">
    <label>
      "Quorum"
      <select value={edit @entry.kind}>
        for kind in Kind.all { <option value={kind.name}>{quorum_label(kind)}</option> }
      </select>
    </label>
    if @entry.kind == :number {
      <label>
        "Quorum, in members"
        <input inputmode="numeric" placeholder="None" value={edit @entry.members}/>
      </label>
    } else {
      <ShareGroup label="Quorum, as a share">
        <ShareFields name="Quorum" entry={edit @entry.share}/>
      </ShareGroup>
      if (@entry.portion() catch _ { none }) is some(portion) {
        <small id="quorum-preview" class="muted">
          {previews.quorum_share(portion, session.current.seats())}
        </small>
      }
    }
  </div>
}

view ShareGroup(label: Str, children: view()) {
  <div class="share" role="group" aria-label={label}><span>{label}</span>children()</div>
}
