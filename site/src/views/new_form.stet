// The form that starts a chamber from a list of its blocs.
import unicode
import ../forms
import ../roster { Mistake }
import ../rules/chamber { Chamber }
import ../session
import ../wording
import ./form_parts { FormDialog, TitleFields }

const example = "Labour, 48, for\nLiberals, 17, leaning against\nIndependents, 6"

type Reading = read(Chamber) | unreadable(Mistake)

pub view NewForm(first_list: Str) {
  var name = ""
  var motion = ""
  var list: Text = first_list
  var was_sent = not first_list.is_empty()
  live reading = read_list(@list)

  fn start() {
    @was_sent = true
    :read(listed) = @reading else return
    var chamber = copy listed
    (chamber.name, chamber.motion) = (unicode.trim(@name), unicode.trim(@motion))
    if await session.replace_with(chamber) { forms.close() }
  }

  <FormDialog
    title="New chamber"
    accept="Start"
    problem={
      if @was_sent and @reading is :unreadable(mistake) {
        "Line {mistake.line}: {mistake.message}"
      } else {
        none
      }
    }
    on.accept={await start()}
  >
    <TitleFields motion={edit @motion} name={edit @name}/>
    <label>
      "Blocs"
      <textarea
        id="list"
        rows="7"
        placeholder={example}
        spellcheck="false"
        value={edit @list}
      ></textarea>
      <small>
        "One on each line, with commas between its name, seats and stance. You can paste from a spreadsheet, or leave this blank and add them later."
      </small>
    </label>
    if @reading is :read(chamber) and not chamber.blocs.is_empty() {
      <p id="list-preview">
        "{wording.seats(chamber.seats())} in {Int(chamber.blocs.size).with_noun("bloc", "blocs")}. The rules start as a simple majority with no quorum."
      </p>
    }
  </FormDialog>
}

fn read_list(list: Str) -> Reading {
  var chamber = Chamber("")
  roster.read_into(edit chamber, list) catch mistake { return :unreadable(mistake) }
  :read(chamber)
}
