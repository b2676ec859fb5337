import test_tabs { open_tab }

with test_tabs

test "a first visit shows the example" { expect open_tab("/").is_visible("Seabed along S1") }
