import test_tabs { css, open_tab }

with test_tabs

test "the page opens on two plans, only one of which survives the first frost" {
  tab = open_tab("/")
  tab.type("Calendar", "95")
  expect tab.texts(css(".plan-a .state")).has("frosted tonight")
  expect tab.texts(css(".plan-b .verdict")) == ["No frost damage"]
  tab.type("Calendar", "0")
  expect tab.texts(css(".state")) == List.filled(24, "not laid")
}
