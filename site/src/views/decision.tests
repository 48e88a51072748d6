import test_tabs { BrowserTab, css, open_tab, role }
import ../reading { answer, await_odds, figures }

with test_tabs

test "each alternative comes out as it said it would, and can be undone" {
  choice = each(0..3)
  tab = open_tab("/")
  before = figures(tab, "a")
  labels = tab.texts(css(".decision.plan-a button"))

  // Nine courses are tender at the first frost, and each needs three covers.
  expect labels == ["Start on 14 Sep", "Stock 27 covers", "Wait until 1 May"]
  promised = tab.texts(css(".decision.plan-a .price b"))[choice]
  tab.click(css(".decision.plan-a button", text: labels[choice]))
  expect tab.texts(css(".plan-a .verdict")) == ["No frost damage"]
  expect figures(tab, "a")[4] == promised

  tab.click("Undo")
  expect figures(tab, "a") == before
}

test "waiting for spring saves all that the covers and the rework cost" {
  tab = open_tab("/")
  expect figures(tab, "a")[4] == "£17,004"

  // The bare wall is 18 × £480 + 144 × £4.
  expect tab.texts(css(".decision.plan-a li:last-child :is(b, small)"))
    == ["Off site: 24 May", "£9,216", "£7,788 less"]
}

test "the answer goes by the sixty years and her risk, and gives its counts" {
  set_time_limit(120s)
  tab = open_tab("/")
  expect answer(tab, "a") == [
    "Not like this.",
    "Of the 60 years: 41 frosted, 19 good. That's 41 bad, and you can stand 6.",
  ]
  expect answer(tab, "b") == [
    "It's a gamble.",
    "Of the 60 years: 27 frosted, 33 good. That's 27 bad, and you can stand 6.",
  ]
  tab.type("Bad years I can stand", "27")
  tab.reload()
  expect answer(tab, "b")
    == ["Take it on.", "Of the 60 years: 27 frosted, 33 good. That's 27 bad, and you can stand 27."]

  // Nor does "Take it on" linger while a change is worked out.
  tab.click("Cold snap, 26 Sep to 2 Oct")
  expect tab.texts(css(".answer")) == List.filled(2, "Working out the advice…")
  expect answer(tab, "b") == [
    "It's a gamble.",
    "Of the 60 years: 30 frosted, 30 good. That's 30 bad, and you can stand 27.",
  ]
}

test "a double click adopts only the remedy that was under the pointer" {
  tab = open_tab("/")
  tab.double_click("Start on 14 Sep")
  expect tab.value("Start date") == "44"
}

test "a wall that's half built when the year ends isn't promised to be free of damage" {
  set_time_limit(120s)
  tab = open_tab("/")

  // This is 120 days' work, so from 1 May it runs into the next October.
  tab.type("Length", "30")
  tab.type("Height", "16")
  tab.type("Crew", "1")
  expect tab.has_text(
    css(".decision.plan-a li:last-child"),
    "No damage yet, but not hard by 30 Jul",
  )
  tab.click(css(".decision.plan-a button", text: "Wait until 1 May"))
  expect tab.texts(css(".plan-a .verdict")) == ["No damage yet, but not hard by 30 Jul"]
  expect answer(tab, "a")[0] == "Too soon to say."
}

test "nor is one that comes through the winter under covers, but never hardens" {
  set_time_limit(120s)
  tab = open_tab("/")
  tab.type("Frost covers", "36")
  expect answer(tab, "a")[0] == "Take it on."
  tab.type("NHL 3.5 needs", "60")
  tab.type("A dry day is worth", "0")
  expect answer(tab, "a")[0] == "Too soon to say."
}

test "she isn't told to take on a wall that a harsh season leaves unbuilt until April" {
  set_time_limit(120s)
  tab = open_tab("/")
  tab.type("Frost covers", "36")
  tab.type("Start date", "80")
  for (season, up_on) in [("Mild", "12 Nov"), ("Ordinary", "19 Nov"), ("Harsh", "23 Apr")] {
    tab.click(season)
    expect tab.texts(css(".plan-a .verdict")) == ["No frost damage"]
    expect figures(tab, "a")[6] == up_on
    expect answer(tab, "a") == [
      "Don't count on a wall before the new year.",
      "Of the 60 years: 16 late, 44 good. That's 16 bad, and you can stand 6.",
    ]
  }
}

test "nor promised no damage, if only a harsh season leaves it tender on 30 July" {
  set_time_limit(120s)
  tab = open_tab("/")
  tab.type("Length", "17")
  tab.type("Crew", "1")
  tab.type("Start date", "273")
  tab.click("Whole year")
  tab.type("Calendar", "363")
  for (season, courses) in [
    ("Mild", "12 hard"), ("Ordinary", "12 hard"), ("Harsh", "1 tender, 11 hard"),
  ] {
    tab.click(season)
    expect tab.texts(css(".lane.plan-a small")) == [courses]
    expect answer(tab, "a")[0] == "Too soon to say."
  }
}

fn answer_style(tab: BrowserTab, side: Side) -> Text? {
  tab.attribute(css(".plan-{side.name} .answer"), "style")
}

test "bad news is in the color of a frosted course, and not in plan A's green" {
  tab = open_tab("/")
  tab.type("Start date", "85")
  expect answer(tab, "a")[0] == "Not like this."
  expect answer_style(tab, :a) == "color: var(--frosted);"
}

test "every answer is colored by what it says, alike for both plans" {
  set_time_limit(120s)
  side = each(Side.a, Side.b)
  tab = open_tab("/")
  tab.click(role(:tab, side.label))
  tab.type("Mortar", "nhl35")
  tab.type("Frost covers", "6")
  for (dial, number, opening, color) in [
    ("Start date", 0, "Take it on.", "safe"),
    ("Start date", 32, "It's a gamble.", "doubtful"),
    ("Start date", 85, "Not like this.", "frosted"),
    ("Start date", 273, "Don't count on", "foreground"),
    ("Length", 30, "Don't count on", "foreground"),
    ("Crew", 1, "Too soon to say.", "doubtful"),
  ] {
    tab.type(dial, "{number}")
    await_odds(tab)
    expect tab.has_text(css(".plan-{side.name} .answer"), opening)
    expect answer_style(tab, side) == "color: var(--{color});"
  }
}

test "a suggested stock says how many more covers that is, and that they aren't in the price" {
  tab = open_tab("/")
  expect tab.texts(css(".purchase")) == ["Buying 21 more covers isn't in the price."]
  tab.type("Length", "20")
  tab.type("Crew", "1")
  tab.type("Start date", "0")
  expect tab.texts(css("li:has(.purchase) :is(button, .purchase)"))
    == ["Stock 15 covers", "Buying 9 more covers isn't in the price."]
  tab.type("Frost covers", "14")
  expect tab.texts(css(".purchase")) == ["Buying 1 more cover isn't in the price."]

  // Plan B has 12 of its own.
  tab.click("Harsh")
  expect tab.texts(css(".plan-b li:has(.purchase) :is(button, .purchase)"))
    == ["Stock 27 covers", "Buying 15 more covers isn't in the price."]
}
