// The page's frame: the corrections down the side, and one screen beside them.
import icons { Icon }
import widgets/dialog
import widgets/tabs
import widgets/toasts
import ./example
import ./input/pasted { Pasted, Source }
import ./saved_edits
import ./saved_texts
import ./survey
import ./views/agreement { AgreementScore, CrossingsPanel }
import ./views/corrections { Corrections }
import ./views/crossing_table { CrossingTable }
import ./views/data { DataScreen, may_discard_survey }
import ./views/edits { EditsScreen }
import ./views/export { ExportScreen }
import ./views/overview { Overview }
import ./views/rejects { RejectsScreen }

table Screen | title: Str {
  sources    | "Data"
  overview   | "Survey"
  crossings  | "Crossings"
  rejects    | "Rejects"
  edits      | "Edits"
  results    | "Export"
}

var screen = Screen.overview

view Page() {
  <header class="masthead">
    <h1><Icon name={icons.ship}/>"Soundings to Seabed Profiles"</h1>
    <tabs.Tabs
      id="screens"
      class="screens"
      aria-label="Screens"
      items={Screen.all}
      selected={@screen}
      on.select={@screen = value}
    >
      view label(choice) { <TabLabel choice={choice}/> }
    </tabs.Tabs>
  </header>
  <div class="workbench">
    <Sidebar/>
    <main>
      <tabs.Panel id="screens" class="screen">
        if survey.is_unsaved {
          <p class="alert warning" role="alert">
            "This browser has no room to keep the survey. You can work and export, but a reload will lose it."
          </p>
        }
        for source in saved_texts.lost { <LossNotice source={source}/> }
        <EditsNotice/>
        if survey.is_example { <ExampleNotice/> }
        match @screen {
          :sources => <DataScreen/>
          :overview => <Overview/>
          :crossings => { <CrossingsPanel/> <CrossingTable/> }
          :rejects => <RejectsScreen/>
          :edits => <EditsScreen/>
          :results => <ExportScreen/>
        }
      </tabs.Panel>
    </main>
  </div>
  <dialog.ConfirmDialog/>
  <toasts.ToastList/>
}

// On a phone this is docked at the bottom, and folds down to the score. It isn't a modal sheet,
// since the charts have to stay in use behind it.
view Sidebar() {
  var is_unfolded = false

  <aside aria-label="Corrections" class.unfolded={@is_unfolded}>
    <div class="score-bar">
      <AgreementScore/>
      <button class="fold" aria-expanded={@is_unfolded} on.click={@is_unfolded = not @is_unfolded}>
        if @is_unfolded { "Hide" } else { "Adjust" }
      </button>
    </div>
    <div class="controls"><Corrections/></div>
  </aside>
}

// A tide reading or a line that wasn't used is in no list of rejects, so its tab points it out.
view TabLabel(choice: Screen) {
  unused_rows =
    survey.tide_sheet.bad_rows.count(bad => not bad.is_struck) + survey.plan.bad_rows.size

  {choice.title}
  if choice is :rejects {
    " " <span class="pill">{survey.reduction.rejects.size.with_commas()}</span>
  }
  if choice is :edits and not survey.edits.is_empty() {
    " " <span class="pill">{survey.edits.size.with_commas()}</span>
  }
  if choice is :sources and unused_rows > 0 {
    " " <span class="pill urgent">{unused_rows.with_noun("problem")}</span>
  }
}

table contents(source: Source) -> Str {
  :soundings => "soundings"
  :tide      => "tide readings"
  :lines     => "planned lines"
}

view LossNotice(source: Source) {
  <p class="alert warning lost" role="alert">
    "The {contents(source)} were lost, since this browser had no room to keep them. Paste them again under Data."
  </p>
}

view EditsNotice() {
  if saved_edits.has_unsaved {
    <p class="alert warning" role="alert">
      "This browser has no room to keep the edits. You can work and export, but a reload will lose them."
    </p>
  }
  if saved_edits.are_lost {
    <p class="alert warning lost" role="alert">
      <span>
        "The edits were lost, since this browser had no room to keep them. Make them again before you export."
      </span>
      <button class="small" on.click={saved_edits.set([])}>"Dismiss"</button>
    </p>
  }
}

view ExampleNotice() {
  fn begin_own_survey() {
    if not await may_discard_survey() { return }
    survey.start_over(Pasted {})
    @screen = :sources
  }

  <div class="example">
    <p>
      <strong>"This is an example. "</strong>
      "Its sensor hung {example.sensor_depth} m under water, and its clock was wrong. Slide the clock offset until the crossings agree."
    </p>
    <button class="small" on.click={await begin_own_survey()}>"Use my own data"</button>
  </div>
}
