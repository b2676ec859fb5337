// The account of where every sounding went, and the list of those that were rejected.
import extra/data_table { DataTable, column }
import ../output/reject_rows { Cause, cause_of, reject_rows }
import ../survey

live total = survey.log.items.size + survey.log.bad_rows.size

pub view RejectsScreen() {
  live rows = reject_rows(survey.reduction)
  live columns = [
    column("row", "Row"),
    column("time", "Boat time"),
    column("depth", "Raw depth, m"),
    column("reason", "Reason", filter: true),
    column("detail", "Detail", cell_class: "wrap"),
  ]

  live table = data_table.table(@rows, reject => "{reject.row}", @columns)

  <Tally/>
  <section class="panel">
    <DataTable table={@table} label="Rejected soundings" empty="No sounding was rejected."/>
  </section>
}

view Tally() {
  live placed = survey.reduction.placed_count()
  live counts = Cause.all.map(
    cause => (cause, survey.reduction.rejects.count(reject => cause_of(reject) == cause))
  )

  <section class="panel tally">
    <h2>
      "{@total.with_noun("sounding")}: {@placed.with_commas()} on a line, and {survey.reduction.rejects.size.with_commas()} rejected"
    </h2>
    <div class="shares" aria-hidden="true">
      <span class="tone-sea" style.flex-grow={@placed}></span>
      for (cause, count) in @counts key cause.name {
        <span class="cause-{cause.name}" style.flex-grow={count}></span>
      }
    </div>
    <dl>
      <div><dt class="key tone-sea">"On a line"</dt><dd>{@placed.with_commas()}</dd></div>
      for (cause, count) in @counts key cause.name {
        <div>
          <dt class="key cause-{cause.name}">{cause.label}</dt><dd>{count.with_commas()}</dd>
        </div>
      }
    </dl>
  </section>
}
