import test_tabs { open_tab }

with test_tabs

test "the page says what it is" { expect open_tab("/").is_visible("A Room From Its Echoes") }
