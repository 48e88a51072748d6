import test_tabs { css, open_tab }

with test_tabs

// Each dial's label, its least and most, and its step.
const ranges: List<(Text, Int, Int, Int)> = [
  ("Run of weather", 1, 20, 1),
  ("Cold snap", 2, 20, 1),
  ("Start date", 0, 273, 1),
  ("Length", 2, 30, 1),
  ("Height", 2, 16, 1),
  ("Crew", 1, 6, 1),
  ("Frost covers", 0, 120, 1),
  ("Bad years I can stand", 0, 30, 1),
  ("Curing stops at", 0, 8, 1),
  ("Full speed from", 10, 25, 1),
  ("A dry day is worth", 0, 100, 5),
  ("NHL 5 needs", 1, 60, 1),
  ("NHL 3.5 needs", 1, 60, 1),
  ("NHL 2 needs", 1, 60, 1),
  ("Lime putty needs", 1, 60, 1),
  ("Frost at or below", -4, 3, 1),
  ("Cover up within", 0, 5, 1),
  ("A cover's length", 2, 12, 1),
  ("Using a cover", 0, 10, 1),
  ("A mason lays", 1, 12, 1),
  ("A mason repoints", 1, 12, 1),
  ("A mason costs", 50, 500, 10),
  ("Working week", 1, 7, 1),
  ("No work below", 0, 10, 1),
  ("A light repair from", 50, 100, 1),
  ("NHL 5 costs", 1, 20, 1),
  ("NHL 3.5 costs", 1, 20, 1),
  ("NHL 2 costs", 1, 20, 1),
  ("Lime putty costs", 1, 20, 1),
]

test "every dial has its own range and step" {
  tab = open_tab("/")
  expect tab.texts(css(".dial .name")) == ranges.map(((dial, _, _, _)) => dial)
  for (dial, least, most, step) in ranges {
    shown = ["min", "max", "step"].map(name => tab.attribute(dial, name) else "")
    expect (dial, shown.join(" ")) == (dial, "{least} {most} {step}")
  }
}
