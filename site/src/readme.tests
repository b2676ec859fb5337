// The example in README.md, pasted just as it's shown.
import test_tabs { css, open_tab }
import ./page_steps { enter, open_screen, table_rows }

const readme: Str = embed "../../README.md"

test "the README's example gives the bed levels that it shows" with test_tabs {
  set_time_limit(120s)
  [_, soundings, _, tide, _, lines, rest] =
    readme.split_text("```\n").list() else panic("the README shows three texts")
  tab = open_tab("/")
  tab.click("Use my own data")
  tab.paste("Soundings text", soundings)
  tab.paste("Tide gauge text", tide)
  tab.paste("Planned lines text", lines)
  expect tab.texts(css(".findings li")) == ["6 soundings read", "2 readings read", "1 line read"]

  enter(tab, "Sensor depth", "0.5")
  tab.click("Export")
  shown = rest.lines().filter(row => row.starts_with("| "))[1..].list()
  expect table_rows(tab).map(row => as_in_readme(row)) == shown.map(row => Text(row))

  open_screen(tab, "Rejects")
  expect table_rows(tab).size == 1
    and table_rows(tab)[0].starts_with("5|2026-09-14 10:00:30|2.000|Spike|")
}

fn as_in_readme(exported: Str) -> Text {
  [_, along, level, _, tide, _, depth, _, row] =
    exported.split('|').list() else panic("Export has nine columns")
  "| {row} | {along} | {tide} | {depth} | {level} |"
}
