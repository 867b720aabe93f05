import test_tabs { css, open_tab }

with test_tabs

test "the help gives the limits and the rate's rule" {
  tab = open_tab("/")
  tab.click("How to play")
  for rule in [
    "up to $400,000 at grade A, $250,000 at B and $100,000 at C",
    "rises by 25 points, to at most 175%",
    "falls by 10, to at least 100%",
  ] {
    expect tab.has_text(css(".help"), rule)
  }
}

test "the help says what undo takes back, and what it can't" {
  tab = open_tab("/")
  tab.click("How to play")
  for rule in [
    "going on to the next year, closing the books or starting a new game",
    "can't take back “Let the storms come”",
  ] {
    expect tab.has_text(css(".help"), rule)
  }
}
