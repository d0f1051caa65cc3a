// The rules form's list of further conditions.
import icons { Icon }
import ../entries { ConditionEntry, Kind }
import ../rules/voting { Condition, max_conditions }
import ./form_parts { BaseOptions, ShareFields }

// The id keeps what's typed in a row with that row, when one above it is removed.
pub data Row { key id: Int, entry: ConditionEntry }

pub fn rows_of(conditions: [Condition]) -> List<Row> {
  List.filled_by(conditions.size, id => Row { id, entry: entries.of_condition(conditions[id]) })
}

table kind_label(kind: Kind) -> Str {
  :at_least  => "At least a share"
  :more_than => "More than a share"
  :number    => "At least a number"
}

pub view ConditionFields(edit rows: List<Row>) {
  fn add() {
    id = (@rows.last()?.id else 0) + 1
    @rows.push(Row { id, entry: ConditionEntry {} })
    Window.focus("condition-{id}")
  }

  fn remove(id: Int) {
    @rows.retain(row => row.id != id)
    Window.focus("add-condition")
  }

  <div class="conditions" role="group" aria-label="Further conditions">
    for at, row in @rows {
      <div class="condition">
        <label for="condition-{row.id}">"Condition {at + 1}"</label>
        <button
          type="button"
          class="ghost small"
          aria-label="Remove condition {at + 1}"
          on.click={remove(row.id)}
        >
          <Icon name={icons.x}/>"Remove"
        </button>
        <select id="condition-{row.id}" value={edit @rows[at].entry.kind}>
          for kind in Kind.all { <option value={kind.name}>{kind_label(kind)}</option> }
        </select>
        <Amount name="Condition {at + 1}" entry={edit @rows[at].entry}/>
      </div>
    }
    <div class="row">
      <button
        id="add-condition"
        type="button"
        class="small"
        disabled={@rows.size == max_conditions}
        on.click={add()}
      >
        <Icon name={icons.plus}/>"Add a condition"
      </button>
      <small class="muted">"Up to {max_conditions}, and each has to be met."</small>
    </div>
  </div>
}

view Amount(name: Str, edit entry: ConditionEntry) {
  <div class="amount">
    if @entry.kind == :number {
      <input aria-label="{name} votes" inputmode="numeric" value={edit @entry.votes}/>
      <span>"votes for"</span>
    } else {
      <ShareFields name={name} entry={edit @entry.share}/>
      <span>"of"</span>
      <select aria-label="{name} out of" value={edit @entry.base}><BaseOptions/></select>
    }
  </div>
}
