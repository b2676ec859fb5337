// The list of edits, and the form that makes one from typed rows.
import icons { Icon }
import ../input/typed_edit { read_change }
import ../output/report { missing_caution }
import ../output/wording { row_ranges }
import ../rules/coverage { Coverage }
import ../rules/edits { Action }
import ../survey

pub view EditsScreen() {
  <TypedEdit/>
  <section class="panel" tabindex="-1">
    <h2>"Edits, in the order made"</h2>
    if survey.coverage.is_empty() {
      <p class="empty">
        "There are no edits. Type one above, or pick from the charts under Survey."
      </p>
    } else {
      <ol class="list edits">
        for index, covered in survey.coverage key index {
          <EditRow index={index} covered={covered}/>
        }
      </ol>
      <p class="hint">"Where edits overlap, the later wins."</p>
    }
  </section>
}

view TypedEdit() {
  var chosen = Action.keep
  var range = ""
  var note = ""
  var refusal: Text? = none

  fn make_edit() {
    change = read_change(@chosen, @range, survey.log.items, survey.gauge_rows) catch problem {
      @refusal = problem.sentence
      return
    }

    survey.add_edit(change, @note)
    (@range, @note, @refusal) = ("", "", none)
  }

  <section class="panel">
    <h2>"Overrule the page"</h2>
    <form on.submit={make_edit()}>
      <label>
        "Edit"
        <select aria-label="Kind of edit" value={edit @chosen}>
          for choice in Action.all {
            <option value={choice.name}>"{choice.label} {choice.noun}s"</option>
          }
        </select>
      </label>
      <label>
        "Rows" <input placeholder="12 or 40-43" autocomplete="off" value={edit @range}/>
      </label>
      <label class="note">"Note" <input placeholder="Optional" value={edit @note}/></label>
      <button class="primary">"Make the edit"</button>
    </form>
    if @refusal is some(sentence) { <p class="alert danger" role="alert">{sentence}</p> }
    <p class="hint">
      "Rows are numbered as they are under Data. The pasted text is never changed."
    </p>
  </section>
}

// The next row takes a removed one's place, so a double click mustn't count twice.
view EditRow(index: Int, covered: Coverage) {
  rows = if covered.rows.is_empty() { "(no rows)" } else { row_ranges(covered.rows) }

  <li>
    <span class="muted">{index + 1}</span>
    <div>
      <p class="covered">"{covered.action.done} {covered.action.noun}s {rows}"</p>
      if not covered.note.is_empty() { <p class="muted">{covered.note}</p> }
      if covered.missing > 0 {
        <p class="missing">{missing_caution(covered)}</p>
      }
    </div>
    <button
      class="small"
      aria-label="Remove edit {index + 1}"
      on.click={if event.click_count < 2 { survey.remove_edit(index) }}
    >
      <Icon name={icons.x}/>"Remove"
    </button>
  </li>
}
