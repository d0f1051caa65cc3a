// The form that starts a chamber from a list of its blocs.
import unicode
import ../forms
import ../roster { Mistake, Roster }
import ../rules/chamber { Bloc }
import ../session
import ../wording
import ./form_parts { FormDialog, TitleFields, title_problem }

const example = "Labour, 48, for\nLiberals, 17, leaning against\nIndependents, 6"
const lines_shown = 3

type Reading = read(Roster) | unreadable(Mistake)

pub view NewForm(first_list: Str) {
  var name = ""
  var motion = ""
  var list: Text = first_list
  var was_sent = not first_list.is_empty()
  live reading = read_list(@list)
  live problem = title_problem(@motion, @name) else problem_in(@reading)

  fn start() {
    @was_sent = true

    // The form can be longer than the screen, and Enter may be pressed at the top of it.
    (:read(listed), none) = (@reading, @problem) else return Window.scroll_into_view("problem")
    var chamber = copy listed.chamber
    (chamber.name, chamber.motion) = (unicode.trim(@name), unicode.trim(@motion))
    if await session.replace_with(chamber) { forms.close() }
  }

  <FormDialog
    title="New chamber"
    accept="Start"
    problem={if @was_sent { @problem } else { none }}
    on.accept={await start()}
  >
    <TitleFields motion={edit @motion} name={edit @name}/>
    <label>
      "Blocs"
      <textarea
        id="list"
        rows="7"
        placeholder={example}
        spellcheck="false"
        value={edit @list}
      ></textarea>
      <small>
        "One on each line, with commas between its name, seats and stance. You can paste from a spreadsheet, or leave this blank and add them later."
      </small>
    </label>
    if @reading is :read(Roster { chamber, lone_names, without_stance })
        and not chamber.blocs.is_empty() {
      <p id="list-preview">
        "{wording.seats(chamber.seats())} in {Int(chamber.blocs.size).with_noun("bloc", "blocs")}. The rules start as a simple majority with no quorum."
      </p>
      if not without_stance.is_empty() {
        <p id="no-stance" class="alert warning">{no_stance_notice(without_stance)}</p>
      }
      if not lone_names.is_empty() {
        <p id="lone-names" class="alert warning">{lone_names_notice(lone_names)}</p>
      }
    }
  </FormDialog>
}

fn read_list(list: Str) -> Reading {
  :read(roster.read(list) catch mistake { return :unreadable(mistake) })
}

fn problem_in(reading: Reading) -> Text? {
  :unreadable(mistake) = reading else return none
  "Line {mistake.line}: {mistake.message}"
}

// A total that was taken for a bloc is as large as all the rest, so the largest are named.
fn no_stance_notice(blocs: [Bloc]) -> Text {
  largest = blocs
    .sorted_by(bloc => -bloc.seats)
    .map(bloc => "“{bloc.name}” with {wording.seats(bloc.seats)}")
  lines = Int(blocs.size).with_noun("line", "lines")
  counts = if blocs.size == 1 { "counts" } else { "count" }
  "{lines} gave seats but no stance, and {counts} as undecided: {first_few(largest)}."
}

fn lone_names_notice(lone_names: [Text]) -> Text {
  names = first_few(lone_names.map(name => "“{name}”"))
  lines = Int(lone_names.size).with_noun("line", "lines")
  counts = if lone_names.size == 1 { "counts" } else { "each counts" }
  "{lines} gave only a name, and {counts} as one undecided member: {names}."
}

fn first_few(mentions: [Text]) -> Text {
  if mentions.size <= lines_shown { return mentions.join(", ") }
  "{mentions[..lines_shown].join(", ")} and {mentions.size - lines_shown} more"
}
