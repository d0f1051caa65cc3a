// The form that starts a chamber from a list of its blocs.
import unicode
import ../forms
import ../roster { Roster }
import ../rules/chamber { Bloc, Chamber }
import ../session
import ../wording
import ./form_parts { CheckedForm, Reading, TitleFields, title_problem }

const example = "Labour, 48, for\nLiberals, 17, leaning against\nIndependents, 6"
const lines_shown = 3

pub view NewForm(first_list: Str) {
  var name = ""
  var motion = ""
  var list: Text = first_list

  // The list has its preview even while the motion or the name is refused.
  live listed = read_list(@list)
  live entered: Reading<Roster> = if title_problem(@motion, @name) is some(problem) {
    :refused(problem)
  } else {
    @listed
  }

  fn start(take chamber: Chamber) {
    (chamber.name, chamber.motion) = (unicode.trim(@name), unicode.trim(@motion))
    if await session.replace_with(chamber) { forms.close() }
  }

  <CheckedForm
    title="New chamber"
    accept="Start"
    reading={@entered}
    starts_as_sent={not first_list.is_empty()}
    on.accept={await start(value.chamber)}
  >
    <TitleFields motion={edit @motion} name={edit @name}/>
    <label>
      "Blocs"
      <textarea
        id="list"
        rows="7"
        placeholder={example}
        spellcheck="false"
        value={edit @list}
      ></textarea>
      <small>
        "One on each line, with commas between its name, seats and stance. You can paste from a spreadsheet, or leave this blank and add them later."
      </small>
    </label>
    if @listed is :read(Roster { chamber, lone_names, without_stance })
        and not chamber.blocs.is_empty() {
      <p id="list-preview">
        "{wording.seats(chamber.seats())} in {Int(chamber.blocs.size).with_noun("bloc", "blocs")}. The rules start as a simple majority with no quorum."
      </p>
      if not without_stance.is_empty() {
        <p id="no-stance" class="alert warning">{no_stance_notice(without_stance)}</p>
      }
      if not lone_names.is_empty() {
        <p id="lone-names" class="alert warning">{lone_names_notice(lone_names)}</p>
      }
    }
  </CheckedForm>
}

fn read_list(list: Str) -> Reading<Roster> {
  :read(roster.read(list) catch mistake {
    return :refused("Line {mistake.line}: {mistake.message}")
  })
}

// A total that was taken for a bloc is as large as all the rest, so the largest are named.
fn no_stance_notice(blocs: [Bloc]) -> Text {
  largest = blocs
    .sorted_by(bloc => -bloc.seats)
    .map(bloc => "“{bloc.name}” with {wording.seats(bloc.seats)}")
  lines = Int(blocs.size).with_noun("line", "lines")
  counts = if blocs.size == 1 { "counts" } else { "count" }
  "{lines} gave seats but no stance, and {counts} as undecided: {first_few(largest)}."
}

fn lone_names_notice(lone_names: [Text]) -> Text {
  names = first_few(lone_names.map(name => "“{name}”"))
  lines = Int(lone_names.size).with_noun("line", "lines")
  counts = if lone_names.size == 1 { "counts" } else { "each counts" }
  "{lines} gave only a name, and {counts} as one undecided member: {names}."
}

fn first_few(mentions: [Text]) -> Text {
  if mentions.size <= lines_shown { return mentions.join(", ") }
  "{mentions[..lines_shown].join(", ")} and {mentions.size - lines_shown} more"
}
