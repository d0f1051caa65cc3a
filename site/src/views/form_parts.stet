// The frame and the fields that the forms share.
import unicode
import widgets/dialog
import ../entries { ShareEntry }
import ../forms
import ../rules/chamber { Chamber, Refusal, Stance }
import ../rules/voting { Base, max_seats }
import ../wording

const max_motion_length = 120
const max_name_length = 80

// A stray click outside doesn't close a form, since that would throw away what was typed.
pub view FormDialog(
  title: Str,
  accept: Str,
  problem: Text?,
  is_long: Bool = false,
  on.accept,
  children: view(),
) {
  <dialog.AlertDialog
    class={if is_long { "long" } else { "" }}
    aria-label={title}
    on.close={forms.close()}
  >
    <form on.submit={on.accept()}>
      <h2>{title}</h2>
      children()
      if problem is some(message) {
        <p id="problem" class="alert danger" role="alert">{message}</p>
      }
      <footer>
        <button type="button" on.click={forms.close()}>"Cancel"</button>
        <button class="primary">{accept}</button>
      </footer>
    </form>
  </dialog.AlertDialog>
}

// What a form's fields come to, or the first thing that's wrong with them.
pub type Reading<T> = read(T) | refused(problem: Text)

// A form whose fields are read as they're typed. It keeps a refusal to itself until it's first
// sent, and from then on shows whichever one applies.
pub view CheckedForm<T: Copy + Owned>(
  title: Str,
  accept: Str,
  reading: Reading<T>,
  starts_as_sent: Bool = false,
  is_long: Bool = false,
  on.accept: T,
  children: view(),
) {
  var was_sent = starts_as_sent

  fn send() {
    @was_sent = true

    // The form can be longer than the screen, and Enter may be pressed at the top of it.
    :read(entered) = reading else return Window.scroll_into_view("problem")
    on.accept(entered)
  }

  <FormDialog
    title={title}
    accept={accept}
    is_long={is_long}
    problem={if @was_sent and reading is :refused(problem) { problem } else { none }}
    on.accept={send()}
  >
    children()
  </FormDialog>
}

pub view TitleFields(edit motion: Text, edit name: Text) {
  <div class="pair">
    <label>"Motion" <input value={edit @motion} autocomplete="off"/></label>
    <label>"Chamber" <input value={edit @name} autocomplete="off"/></label>
  </div>
}

// A saved chamber may have a longer motion or name, and keeps it for as long as it isn't edited.
pub fn title_problem(motion: Str, name: Str, was: Chamber = Chamber("")) -> Text? {
  length_problem("motion", motion, was.motion, max_motion_length)
    else length_problem("chamber's name", name, was.name, max_name_length)
}

fn length_problem(field: Str, typed: Str, was: Str, limit: Int) -> Text? {
  length = unicode.trim(typed).char_count()
  if length <= limit or unicode.trim(typed) == unicode.trim(was) { return none }
  "The {field} has {length.with_commas()} characters. Keep it to {limit}."
}

pub view ShareFields(name: Str, edit entry: ShareEntry) {
  <input aria-label="{name} numerator" inputmode="numeric" value={edit @entry.numerator}/>
  <b>"/"</b>
  <input aria-label="{name} denominator" inputmode="numeric" value={edit @entry.denominator}/>
}

pub view BaseOptions() {
  for base in Base.all {
    <option value={base.name}>{wording.base_label(base)}</option>
  }
}

pub view StanceField(edit stance: Stance) {
  <label>
    "Stance"
    <select value={edit @stance}>
      for option in Stance.all { <option value={option.name}>{option.label}</option> }
    </select>
  </label>
}

pub fn explain(refusal: Refusal) -> Text {
  match refusal {
    :no_such_bloc => "That bloc is no longer on the board."
    :too_many_seats => "A chamber can have at most {max_seats.with_commas()} seats."
    :nobody_left => "At least one member has to stay in the bloc."
    :same_bloc => "A bloc can't join itself."
    :bad_name(problem) => problem
  }
}
