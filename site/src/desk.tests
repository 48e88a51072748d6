import test_tabs { becomes_true, open_tab }

with test_tabs

test "undoing a new start keeps the length that she has set since" {
  tab = open_tab("/")
  tab.click("Start on 14 Sep")
  tab.type("Length", "20")
  tab.click("Undo")
  expect tab.value("Start date") == "56" and tab.value("Length") == "20"
}

test "starting over leaves nothing to undo" {
  tab = open_tab("/")
  tab.type("Length", "20")
  tab.type("A mason costs", "300")
  tab.click(each("Copy Plan B here", "Restore the estimates"))
  expect tab.is_visible("Undo")
  tab.click("Start over")
  tab.click("Reset everything")
  expect becomes_true(1s, () => not tab.is_visible("Undo"))
}
