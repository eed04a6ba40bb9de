import test_tabs { css, open_tab }

with test_tabs

test "an extra train is charged for, joins the list, and opens for a route" {
  tab = open_tab("/")
  tab.click("Extra train")
  tab.click("Dingo Range")
  tab.click("18,000 t")
  tab.click("Call it")
  expect tab.texts(css(".spent strong")) == ["$30,000"]
  expect tab.texts(css(".train .tag"))[..4] == ["T5", "T6", "T23", "T7"]
  expect tab.texts(css("#train-22 .state")) == ["Due Mon 10:00"]
  expect tab.texts(css("#train-22 .grade")) == ["61.50 Fe 6.20 SiO₂ 0.055 P"]
  expect tab.attribute("Route T23", "aria-expanded") == "true"
}

test "canceling costs nothing, and the ninth train can't be called" {
  tab = open_tab("/")
  tab.click("Extra train")
  tab.click("Cancel")
  expect tab.texts(css(".spent strong")) == ["$0"]

  for _ in 0..8 {
    tab.click("Extra train")
    tab.click("Call it")
  }

  expect tab.is_disabled("Extra train") and tab.texts(css(".spent strong")) == ["$192,000"]
}

test "the form has each mine's grade, each size's fee, and when the train would come" {
  tab = open_tab("/")
  tab.click("Extra train")
  tab.click("Call it")
  tab.click("Extra train")
  expect tab.texts(css("dialog .choice")) == [
    "Mt Karri 64.50 Fe 3.00 SiO₂ 0.115 P",
    "Dingo Range 61.50 Fe 6.20 SiO₂ 0.055 P",
    "Wattle Creek 58.00 Fe 3.60 SiO₂ 0.045 P",
    "6,000 t $18,000",
    "12,000 t $24,000",
    "18,000 t $30,000",
  ]
  expect tab.is_visible("It would arrive Mon 10:00. The railway has 7 to spare.")
}
