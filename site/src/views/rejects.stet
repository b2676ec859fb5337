// The account of where every sounding went, and the list of those that were rejected.
import extra/data_table { DataTable, column }
import widgets/dialog
import ../output/reject_rows { Cause, cause_of, reject_rows }
import ../rules/edits { Action, key_of }
import ../rules/soundings { Sounding }
import ../survey
import ./pick_bar { PickBar }

live total = survey.log.items.size + survey.log.bad_rows.size

pub view RejectsScreen() {
  var to_keep: Sounding? = none
  live rows = reject_rows(survey.reduction)
  live columns = [
    column("row", "Row"),
    column("time", "Boat time"),
    column("depth", "Raw depth, m"),
    column("reason", "Reason", filter: true),
    column("detail", "Detail", cell_class: "wrap"),
    data_table.actions_column("Edit", width: 80),
  ]

  live table = data_table.table(@rows, reject => "{reject.row}", @columns)

  <Tally/>
  <section class="panel" tabindex="-1">
    <DataTable table={@table} label="Rejected soundings" empty="No sounding was rejected.">
      view cell(reject, field) {
        if field != "actions" {
          {@table.cell_text(reject, field)}
        } else if reject.reason == Cause.spike.label {
          <button
            class="small"
            aria-label="Keep row {reject.row}"
            on.click={
              @to_keep = survey.log.items.first_where(sounding => sounding.row == reject.row)
            }
          >
            "Keep"
          </button>
        }
      }
    </DataTable>
  </section>
  if @to_keep is some(spike) { <KeepDialog spike={spike} on.close={@to_keep = none}/> }
}

view KeepDialog(spike: Sounding, on.close) {
  key = key_of(spike)

  <dialog.Dialog aria-label="Keep a spike" on.close={on.close()}>
    <PickBar
      rows={survey.log.items.filter(each => key_of(each) == key).map(each => each.row)}
      actions={[Action.keep]}
      on.choose={
        survey.add_edit(:keep([key]), value.1)
        on.close()
      }
      on.dismiss={on.close()}
    />
  </dialog.Dialog>
}

view Tally() {
  live placed = survey.reduction.placed_count()
  live counts = Cause.all.map(
    cause => (cause, survey.reduction.rejects.count(reject => cause_of(reject) == cause))
  )

  <section class="panel tally">
    <h2>
      "{@total.with_noun("sounding")}: {@placed.with_commas()} on a line, and {survey.reduction.rejects.size.with_commas()} rejected"
    </h2>
    <div class="shares" aria-hidden="true">
      <span class="tone-sea" style.flex-grow={@placed}></span>
      for (cause, count) in @counts key cause.name {
        <span class="cause-{cause.name}" style.flex-grow={count}></span>
      }
    </div>
    <dl>
      <div><dt class="key tone-sea">"On a line"</dt><dd>{@placed.with_commas()}</dd></div>
      for (cause, count) in @counts key cause.name {
        <div>
          <dt class="key cause-{cause.name}">{cause.label}</dt><dd>{count.with_commas()}</dd>
        </div>
      }
    </dl>
  </section>
}
