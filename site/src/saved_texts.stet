// Keeps the three texts across a reload. Each comes back as it was left, or is known to be lost.
//
// A full browser may refuse every write, but it always allows a removal. So each saved text has a
// receipt, which is written while there's room and removed when that text's save fails.
import json
import storage
import ./example
import ./input/pasted { Pasted, Source }

const texts_key = "pasted"

// Until this key is written, a missing receipt means nothing.
const receipts_begun = "receipt/begun"

pub live example_texts = example.survey()

live saved = storage.slot(texts_key, @example_texts, shows_notice: false)
live other_tabs = storage.watch("", on.outside_change: follow_other_tab())

// The texts that didn't fit, which last only as long as this page.
var unsaved = Map<Source, Text>()
var without_receipt = missing_receipts()

pub live has_unsaved = not @unsaved.is_empty()
pub live lost = @without_receipt.filter(source => not @unsaved.has(source))

pub live texts = Pasted {
  soundings: text_of(:soundings),
  tide: text_of(:tide),
  lines: text_of(:lines),
}

task begin_at_load { begin_receipts() }

pub fn set(source: Source, text: Str) {
  @unsaved[source] = text
  save_what_fits()
}

pub fn set_all(replacement: Pasted) {
  for source in Source.all { @unsaved[source] = replacement.text_of(source) }
  save_what_fits()
}

fn text_of(source: Source) -> Text {
  if @unsaved.get(source) is some(text) { return text }
  if @without_receipt.has(source) { "" } else { @saved.value.text_of(source) }
}

// A text that doesn't fit is saved as empty, so that it doesn't keep the others from being saved.
fn save_what_fits() {
  for source in Source.all {
    text = Text(@unsaved.get(source) else continue)
    @saved.change(it => it.set(source, text))
    if not @saved.has_failed and Storage.set(:local, receipt_for(source), "") {
      _ = @unsaved.swap_remove(source)
      continue
    }

    @saved.change(it => it.set(source, ""))
    begin_receipts()
    _ = Storage.set(:local, receipt_for(source), none)
  }

  @without_receipt = missing_receipts()
}

fn follow_other_tab() {
  // After a failed save, the slot ignores other tabs until it's given a whole value.
  if @saved.has_failed
      and Storage.get(:local, texts_key) is some(stored)
      and json.try_decode<Pasted>(stored) is some(newest) {
    @saved.set(newest)
  }

  // A text that has got its receipt back was saved over there, and is newer than this page's.
  missing = missing_receipts()
  for source in @without_receipt {
    if not missing.has(source) { _ = @unsaved.swap_remove(source) }
  }

  @without_receipt = missing
}

// Whatever was saved before there were receipts is taken to be as it was left.
fn begin_receipts() {
  if Storage.get(:local, receipts_begun) is not none { return }
  for key in Source.all.map(receipt_for) + [Text(receipts_begun)] {
    if not Storage.set(:local, key, "") { return }
  }
}

fn missing_receipts() -> List<Source> {
  if Storage.get(:local, receipts_begun) is none { return [] }
  Source.all.filter(source => Storage.get(:local, receipt_for(source)) is none)
}

fn receipt_for(source: Source) -> Text { "receipt/{source.name}" }
