import test_tabs { css }
import ../helpers/playing { open_office, price_slider, skip_the_storms }
import ../helpers/reading { figure }

test "the briefing tells of new prices and refusals, and one press reprices every offer"
    with test_tabs {
  tab = open_office()
  tab.click("Cover Nutmeg Lane")
  tab.click("1 Nutmeg Lane")
  tab.type(price_slider, "5900")
  skip_the_storms(tab)
  tab.click("On to 2028")

  // The fourth customer, at number 5, already pays its whole budget.
  expect tab.texts(css(".briefing li"))[..3] == [
    "Last season's damage has put rivals' prices up by 8%.",
    "1 household has turned you down.",
    "3 customers would pay more.",
  ]

  // The new prices are $5,593, $3,271, $3,220, $3,420 and $5,010.
  tab.click("Reprice every offer")
  expect figure(tab, "Roofs") == "5" and figure(tab, "Premiums") == "+$20,514"
  expect not tab.is_visible("Reprice every offer")
}
