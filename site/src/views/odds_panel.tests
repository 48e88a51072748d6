import test_tabs { BrowserTab, css, open_tab, role, wait }
import ../reading { await_odds }

with test_tabs

fn summary(tab: BrowserTab, side: Side) -> List<Text> {
  tab.texts(css(".plan-{side.name} .summary dd"))
}

test "the page opens on each plan's averages and highest cost, over years that it says are made up" {
  tab = open_tab("/")
  await_odds(tab)
  expect tab.has_text(css(".odds"), "They're made up, and they count equally.")
  expect summary(tab, :a)[..4] == ["£15,312", "29.0", "£22,314", "in harsh run 16"]
  expect summary(tab, :b)[..4] == ["£12,983", "23.7", "£19,680", "in harsh run 13"]
}

test "a floor in any year makes both costs read at least" {
  tab = open_tab("/")
  tab.type("Mortar", "putty")
  tab.type("Start date", "10")
  await_odds(tab)
  shown = summary(tab, :a)
  expect shown[0] == "at least £12,649" and shown[2..4] == ["at least £21,048", "in harsh run 16"]
}

test "odds that are still to follow say so, for just the plans that have changed" {
  set_time_limit(120s)
  tab = open_tab("/")
  expect tab.texts(css(".odds .working")) == List.filled(2, "Working out the odds…")
  await_odds(tab)
  tab.click(role(:tab, "Plan B"))
  tab.type("Crew", "3")
  expect tab.count(css(".odds .plan-b :is(.working, .outdated)")) == 2
  expect tab.count(css(".odds .plan-a :is(.working, .outdated)")) == 0
  await_odds(tab)
  expect summary(tab, :b)[0] == "£13,665" and tab.count(css(".outdated")) == 0

  tab.type("A mason costs", "250")
  expect tab.count(css(".odds .working")) == 2
}

test "a change overtakes the odds that were being worked out, even from another tab" {
  set_time_limit(120s)
  tab = open_tab("/")
  turner = if each(true, false) { tab } else { open_tab("/") }
  turner.type("Start date", "40")
  wait(155ms)
  expect tab.count(css(".odds .plan-a .working")) == 1
  turner.type("Start date", "32")
  await_odds(tab)
  expect summary(tab, :a)[0] == "£10,651"
}
