// Where the three texts are pasted, and what was made of each.
import icons { Icon }
import uploads
import extra/code_view { CodeField, Mark }
import widgets/dialog
import widgets/toasts
import ../input/pasted { Pasted, Source }
import ../input/sheet { Sheet, with_line_feeds }
import ../output/report { feet_caution }
import ../output/wording { row_ranges }
import ../saved_texts
import ../survey

const most_problems_listed = 5

// A field lays out all of its text, which takes seconds for much more than this many bytes.
const longest_quick_text = 400_000

pub view DataScreen() {
  <section class="panel">
    <header>
      <h2>"Paste your survey"</h2>
      <div class="row">
        <button class="small" on.click={replace_survey(saved_texts.example_texts)}>
          "Load the example"
        </button>
        <button class="small" on.click={replace_survey(Pasted {})}>"Clear everything"</button>
      </div>
    </header>
    <p class="muted">
      "Copy from a spreadsheet, or drop in a text file. Lengths are in meters, on a grid such as UTM, and dates put the year first. "
      "With a heading row, columns can come in any order. Nothing leaves this browser."
    </p>
  </section>
  <div class="sources">
    <SourcePanel source={:soundings} sheet={survey.log} noun="sounding"/>
    <SourcePanel source={:tide} sheet={survey.tide_sheet} noun="reading"/>
    <SourcePanel source={:lines} sheet={survey.plan} noun="line"/>
  </div>
}

action replace_survey(texts: Pasted) {
  skip if running

  if await may_discard_survey() { survey.start_over(texts) }
}

// This asks first, if any work of her own would go.
pub fn may_discard_survey() -> Bool {
  has_own_text = not survey.is_example and survey.pasted != Pasted {}
  if not has_own_text and survey.edits.is_empty() { return true }

  edits = if survey.edits.is_empty() { "" } else { " Your edits are cleared too." }
  await dialog.confirm(
    "Discard this survey?",
    detail: "The pasted text goes, and the corrections are reset.{edits}",
    accept: "Discard",
    is_destructive: true,
  )
}

action open_file(source: Source, files: List<File>) {
  overlap if running

  [file] = files else return toasts.show("Open one file at a time.", kind: :error)
  text =
    await Files.read_text(file) else return toasts.show("That file isn't UTF-8 text.", kind: :error)

  // The field's lines then have the same numbers as the rows.
  replace_text(source, with_line_feeds(text), "Opened the file.")
}

action replace_text(source: Source, text: Text, notice: Text) {
  overlap if running

  before = Text(survey.pasted.text_of(source))
  survey.paste(source, text)
  if before.is_empty() or not await toasts.show_with_button(notice, "Undo") { return }
  if survey.pasted.text_of(source) == text {
    survey.paste(source, before)
  } else {
    toasts.show("The text has changed since, so it was left alone.")
  }
}

view SourcePanel<T: Owned + Copy>(source: Source, sheet: Sheet<T>, noun: Str) {
  var edits_anyway = false
  live problems = sheet.bad_rows.filter(bad => not bad.is_struck)
  live struck = sheet.bad_rows.filter(bad => bad.is_struck)
  live marks = sheet.bad_rows.map(bad => Mark { line: bad.row, start: 0, end: bad.text.size })

  <uploads.DropZone class="panel source source-{source.name}" on.files={open_file(source, value)}>
    <header>
      <div><h2>{source.title}</h2><p class="hint">{source.columns}</p></div>
      <uploads.FileButton
        class="small"
        aria-label="Open a file: {source.title}"
        multiple={false}
        on.files={open_file(source, value)}
      >
        <Icon name={icons.folder_open}/>"Open a file"
      </uploads.FileButton>
    </header>
    if survey.pasted.text_of(source).size > longest_quick_text and not @edits_anyway {
      <LongText source={source} on.unlock={@edits_anyway = true}/>
    } else {
      <TextField source={source} marks={@marks}/>
    }
    <ul class="findings" aria-live="polite">
      <li class="count">
        "{sheet.items.size.with_noun(noun)} read"
        if not sheet.bad_rows.is_empty() { ", {sheet.bad_rows.size.with_noun("row")} not used" }
      </li>
      if sheet.feet_row is some(row) { <li class="problem">{feet_caution(source, row)}</li> }
      for i, note in sheet.notes key i { <li class="muted">{note}</li> }
      if @struck.first() is some(first) {
        rows = row_ranges(@struck.map(bad => bad.row))
        <li>"{if @struck.size == 1 { "Row" } else { "Rows" }} {rows}: {first.problem}"</li>
      }
      for bad in @problems.first_items(most_problems_listed) key bad.row {
        <li class="problem">"Row {bad.row}: {bad.problem}"</li>
      }
      if @problems.size > most_problems_listed {
        <li class="muted">"And {(@problems.size - most_problems_listed).with_commas()} more."</li>
      }
    </ul>
  </uploads.DropZone>
}

view LongText(source: Source, on.unlock) {
  <code_view.Code title={source.title} text={survey.pasted.text_of(source)}/>
  <div class="row">
    <p class="hint">"This much text is slow to edit."</p>
    <button class="small end" on.click={on.unlock()}>"Edit anyway"</button>
    <button class="small" on.click={replace_text(source, "", "Cleared the text.")}>
      "Clear this text"
    </button>
  </div>
}

// A CodeField edits a var, which is kept in step with the saved text in both directions.
view TextField(source: Source, marks: [Mark]) {
  live saved: Text = survey.pasted.text_of(source)
  var draft = @saved

  task follow_saved_text {
    restart on @saved

    @draft = @saved
  }

  task save_draft {
    restart on @draft

    if @draft != @saved { survey.paste(source, @draft) }
  }

  // Excel copies a picture along with its cells, which the drop zone mustn't take for a file.
  <CodeField
    aria-label="{source.title} text"
    placeholder="Paste rows like this one:\n{source.sample}"
    marks={marks}
    value={edit @draft}
    on.paste={event.stop_propagation()}
  />
}
