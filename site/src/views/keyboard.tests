// Whatever a mouse can do or find out, the keys can too.
import test_tabs { BrowserTab, css, open_tab, role, wait }
import ../helpers/offices { overstretched_office }
import ../helpers/pixels { map }
import ../helpers/playing { resume }
import ../rules/world { World }

with test_tabs

fn tab_to(tab: BrowserTab, target: Str) {
  for _ in 0..60 {
    tab.press("tab")
    if tab.is_focused(target) { break }
  }

  expect tab.is_focused(target)
}

test "the keys can look at a house before its island has a branch" {
  tab = open_tab("/")
  for target in ["Conch Key", "1 Nutmeg Lane"] {
    tab_to(tab, target)
    tab.press("enter")
  }

  expect tab.texts(css(".offers b")) == ["$7,150", "$5,180", "$4,910"]
}

test "the keys can move a zoomed map to an island that's out of sight" {
  tab = open_tab("/")
  tab.press_in("Zoom in", "enter")
  expect not tab.bounding_box("Marigold").overlaps(tab.bounding_box(css(map)))
  tab_to(tab, css(map))
  for key in ["left", "down"] {
    for _ in 0..5 { tab.press(key) }
  }

  expect tab.bounding_box("Marigold").overlaps(tab.bounding_box(css(map)))
}

test "the keys can find out what Clustering means" {
  tab = open_tab("/")
  tab_to(tab, css(".tiles [data-tip]"))
  wait(1s)
  expect tab.has_text(role(:tooltip), "because your customers share their storms")
}

test "every house on the map has a button on its island's card, with a branch there or without" {
  tab = resume(overstretched_office())
  world = World(2)
  for index, island in world.islands {
    tab.press_in(island.name, "enter")
    for household in world.households.filter(it => it.house.island == index) {
      expect tab.is_enabled(role(:button, household.house.address()))
    }
  }
}

test "Tab stops at everything that has a tip, on every card and screen" {
  tab = resume(overstretched_office())
  var missed = Set<Text>()
  for target in [
    "Map",
    "Belle Rive",
    "Conch Key",
    "1 Nutmeg Lane",
    "Map the worst",
    "Households",
    "Select 2 Driftwood Walk",
    "Ledger",
    "Let the storms come",
    "Skip to the end",
    "Close the books",
  ] {
    tab.click(target)
    for text in tab.texts(css(`[data-tip]:not(button, [tabindex="0"])`)) { missed.add(text) }
  }

  expect missed == Set<Text>()
}
