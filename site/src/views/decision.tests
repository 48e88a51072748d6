import test_tabs { BrowserTab, css, open_tab, role, wait }
import ../driving { await_odds }
import ../reading { Offer, answer, card, odds_summary, offer, offers, reasons, verdict }

with test_tabs

fn take_offer(tab: BrowserTab, label: Str) {
  tab.click(css(".decision.plan-a button", text: label))
}

fn labels(tab: BrowserTab, side: Side) -> List<Text> { offers(tab, side).map(it => it.label) }

test "each alternative comes out as it said it would, and can be undone" {
  set_time_limit(120s)
  choice = each(0..5)
  tab = open_tab("/")
  tab.type("Start date", "32")
  expect answer(tab, :a) == "It's a gamble."
  before = (reasons(tab, :a), card(tab, :a))
  promised = offers(tab, :a)[choice]
  take_offer(tab, promised.label)
  expect (answer(tab, :a) == "Take it on.") == (choice < 4)
  expect reasons(tab, :a).contains(": {promised.counts}.")
  expect odds_summary(tab, :a).average_cost == promised.cost
  expect labels(tab, :a) == [if choice < 4 { "Wait until 1 May" } else { "Start on 25 Aug" }]

  tab.click("Undo")
  expect answer(tab, :a) == "It's a gamble." and (reasons(tab, :a), card(tab, :a)) == before
}

test "the opening suggestions are the same whichever year is on show" {
  set_time_limit(120s)
  tab = open_tab("/")
  expect offers(tab, :a).map(Offer.line) == [
    "Start on 25 Aug | 5 frosted, 55 good | £9,436 | £5,876 less",
    "Stock 36 covers | 60 good | £11,716 | £3,596 less",
    "Wait until 1 May | 1 frosted, 59 late | £9,238 | £6,074 less",
  ]
  before = tab.texts(css(".decision"))
  tab.click("Harsh")
  tab.type("Run of weather", "16")
  expect tab.texts(css(".decision")) == before
  wait(1s)
  expect tab.texts(css(".decision")) == before
}

test "a start on 2 September is offered every kind of change" {
  set_time_limit(120s)
  tab = open_tab("/")
  tab.type("Start date", "32")
  expect reasons(tab, :a).contains(": 18 frosted, 42 good.")
  expect offers(tab, :a).map(Offer.line) == [
    "Start on 25 Aug | 5 frosted, 55 good | £9,436 | £1,215 less",
    "Stock 18 covers | 5 frosted, 55 good | £9,911 | £740 less",
    "Use 4 masons | 3 frosted, 57 good | £9,293 | £1,358 less",
    "Use NHL 5 | 1 frosted, 59 good | £9,447 | £1,204 less",
    "Wait until 1 May | 1 frosted, 59 late | £9,238 | £1,413 less",
  ]
}

test "plan B's suggestions follow her risk" {
  set_time_limit(120s)
  tab = open_tab("/")
  tab.type("Bad years I can stand", "27")
  expect offers(tab, :b).size == 1
  tab.type("Bad years I can stand", "26")
  expect answer(tab, :b) == "It's a gamble."
  expect labels(tab, :b)
    == ["Start on 25 Sep", "Stock 15 covers", "Use 3 masons", "Wait until 1 May"]
  expect offer(tab, :b, "Use 3 masons")
    is Offer { cost: "£13,665", difference: some("£682 more"), .. }
}

test "no outdated suggestion can be taken, whatever has changed, and in whichever tab" {
  set_time_limit(240s)
  (tab, other) = (open_tab("/"), open_tab("/"))
  usable = css(".decision.plan-a button:enabled")
  for (turner, dial, number) in [
    (tab, "Length", 10),
    (tab, "Bad years I can stand", 2),
    (tab, "A mason costs", 200),
    (other, "Start date", 50),
  ] {
    await_odds(tab)
    expect tab.count(usable) > 0
    turner.type(dial, "{number}")
    expect tab.value(dial) == "{number}" and tab.count(usable) == 0
    expect tab.has_text(css(".decision.plan-a"), "Working out the suggestions…")
  }

  // The new odds come first, and don't bring the old suggestions back.
  wait(200ms)
  expect tab.texts(css(".plan-a .working")) == ["Working out the suggestions…"]
  expect tab.count(usable) == 0
}

test "a suggestion that's taken by keyboard leaves the focus in its panel" {
  set_time_limit(120s)
  tab = open_tab("/")
  await_odds(tab)
  tab.press_in("Start on 25 Aug", "enter")
  expect tab.value("Start date") == "24" and tab.is_focused(css(".decision.plan-a"))
}

test "the answer goes by the sixty years and her risk, and gives its counts" {
  set_time_limit(120s)
  tab = open_tab("/")
  expect answer(tab, :a) == "Not like this."
  expect reasons(tab, :a)
    == "Of the 60 years: 41 frosted, 19 good. That's 41 bad, and you can stand 6."
  expect answer(tab, :b) == "It's a gamble."
  expect reasons(tab, :b)
    == "Of the 60 years: 27 frosted, 33 good. That's 27 bad, and you can stand 6."
  tab.type("Bad years I can stand", "27")
  tab.reload()
  expect answer(tab, :b) == "Take it on."
  expect reasons(tab, :b)
    == "Of the 60 years: 27 frosted, 33 good. That's 27 bad, and you can stand 27."

  // Nor does "Take it on" linger while a change is worked out.
  tab.click("Cold snap, 26 Sep to 2 Oct")
  expect tab.texts(css(".answer")) == List.filled(2, "Working out the advice…")
  expect answer(tab, :b) == "It's a gamble."
  expect reasons(tab, :b)
    == "Of the 60 years: 30 frosted, 30 good. That's 30 bad, and you can stand 27."
}

test "a double click adopts only the remedy that was under the pointer" {
  set_time_limit(120s)
  tab = open_tab("/")
  await_odds(tab)
  tab.double_click("Start on 25 Aug")
  expect tab.value("Start date") == "24"
}

test "a wall that's half built when the year ends isn't promised to be free of damage" {
  set_time_limit(120s)
  tab = open_tab("/")

  // This is 120 days' work, so from 1 May it runs into the next October.
  tab.type("Length", "30")
  tab.type("Height", "16")
  tab.type("Crew", "1")
  expect offers(tab, :a).last()?.line()
    == "Wait until 1 May | 4 frosted, 56 not hard | at least £30,888"
  take_offer(tab, "Wait until 1 May")
  expect verdict(tab, :a) == "No damage yet, but not hard by 30 Jul"
  expect answer(tab, :a) == "Too soon to say."
}

test "it's too soon to say of a wall that winters under covers, but never hardens" {
  set_time_limit(120s)
  tab = open_tab("/")
  tab.type("Frost covers", "36")
  expect answer(tab, :a) == "Take it on."
  tab.type("NHL 3.5 needs", "60")
  tab.type("A dry day is worth", "0")
  expect answer(tab, :a) == "Too soon to say."
}

test "she isn't told to take on a wall that a harsh season leaves unbuilt until April" {
  set_time_limit(120s)
  tab = open_tab("/")
  tab.type("Frost covers", "36")
  tab.type("Start date", "80")
  for (season, up_on) in [("Mild", "12 Nov"), ("Ordinary", "19 Nov"), ("Harsh", "23 Apr")] {
    tab.click(season)
    expect verdict(tab, :a) == "No frost damage"
    expect card(tab, :a).off_site == up_on
    expect answer(tab, :a) == "Don't count on a wall before the new year."
    expect reasons(tab, :a)
      == "Of the 60 years: 16 late, 44 good. That's 16 bad, and you can stand 6."
  }

  expect offers(tab, :a)[..2].map(Offer.line) == [
    "Start on 9 Oct | 4 late, 56 good | £12,377 | £45 less",
    "Use 3 masons | 6 late, 54 good | £12,578 | £156 more",
  ]
  expect labels(tab, :a)[2..] == ["Wait until 1 May"]
}

test "it's too soon to say of a wall that only a harsh season leaves tender on 30 July" {
  set_time_limit(120s)
  tab = open_tab("/")
  tab.type("Length", "17")
  tab.type("Crew", "1")
  tab.type("Start date", "273")
  tab.click("Whole year")
  tab.type("Calendar", "363")
  for (season, courses) in [
    ("Mild", "12 hard"), ("Ordinary", "12 hard"), ("Harsh", "1 tender, 11 hard"),
  ] {
    tab.click(season)
    expect tab.texts(css(".lane.plan-a small")) == [courses]
    expect answer(tab, :a) == "Too soon to say."
    expect reasons(tab, :a)
      == "Of the 60 years: 13 not hard, 47 late. That's 60 bad, and you can stand 6."
  }

  expect offers(tab, :a) == [] and tab.has_text(css(".decision.plan-a"), "No autumn start")
}

fn answer_style(tab: BrowserTab, side: Side) -> Text? {
  tab.attribute(css(".plan-{side.name} .answer"), "style")
}

test "bad news is in the color of a frosted course, and not in plan A's green" {
  tab = open_tab("/")
  tab.type("Start date", "85")
  expect answer(tab, :a) == "Not like this."
  expect answer_style(tab, :a) == "color: var(--frosted);"
}

test "every answer is colored by what it says, alike for both plans" {
  set_time_limit(120s)
  side = each(Side.a, Side.b)
  tab = open_tab("/")
  tab.click(role(:tab, side.label))
  tab.type("Mortar", "nhl35")
  tab.type("Frost covers", "6")
  for (dial, number, opening, color) in [
    ("Start date", 0, "Take it on.", "safe"),
    ("Start date", 32, "It's a gamble.", "doubtful"),
    ("Start date", 85, "Not like this.", "frosted"),
    ("Start date", 273, "Don't count on", "foreground"),
    ("Length", 30, "Don't count on", "foreground"),
    ("Crew", 1, "Too soon to say.", "doubtful"),
  ] {
    tab.type(dial, "{number}")
    await_odds(tab)
    expect tab.has_text(css(".plan-{side.name} .answer"), opening)
    expect answer_style(tab, side) == "color: var(--{color});"
  }
}

test "a suggested stock says how many more covers that is, and that they aren't in the price" {
  set_time_limit(120s)
  tab = open_tab("/")
  await_odds(tab)

  // Plan A has 6 of its own, and plan B has 12.
  expect tab.texts(css("li:has(.purchase) :is(button, .purchase)")) == [
    "Stock 36 covers",
    "Buying 30 more covers isn't in the price.",
    "Stock 36 covers",
    "Buying 24 more covers isn't in the price.",
  ]
  tab.type("Frost covers", "35")
  await_odds(tab)
  expect tab.texts(css(".plan-a .purchase")) == ["Buying 1 more cover isn't in the price."]
}
