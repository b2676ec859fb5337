// Says what's picked, and offers the edits that can be made to it.
import ../output/wording { row_ranges }
import ../rules/edits { Action }

// `on.choose` gets the action and the note.
pub view PickBar(rows: [Size], actions: [Action], on.choose: (Action, Text), on.dismiss) {
  var note = ""

  noun = actions[0].noun

  <div class="pick-bar">
    <p role="status">
      <strong>"{rows.size.with_noun(noun)} picked"</strong>
      ": {if rows.size == 1 { "row" } else { "rows" }} {row_ranges(rows.sorted())}"
    </p>
    <div>
      <input
        aria-label="Note on the {noun}s"
        placeholder="Note (optional)"
        value={edit @note}
        on.keydown.enter.prevent={if actions is [only] { on.choose((only, @note)) }}
      />
      for action in actions {
        <button class="small" on.click={on.choose((action, @note))}>{action.label}</button>
      }
      <button class="small ghost" on.click={on.dismiss()}>"Cancel"</button>
    </div>
  </div>
}
