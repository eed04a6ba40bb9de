import test_tabs { css, open_tab }

with test_tabs

test "the help has each mine's grade, each contract's limits, and the rates" {
  tab = open_tab("/")
  tab.click("How it works")
  expect tab.texts(css(".help .entry")) == [
    "Mt Karri 64.50 Fe 3.00 SiO₂ 0.115 P",
    "Dingo Range 61.50 Fe 6.20 SiO₂ 0.055 P",
    "Wattle Creek 58.00 Fe 3.60 SiO₂ 0.045 P",
    "Standard fines 61.60 Fe 4.40 SiO₂ 0.090 P",
    "Premium fines 63.00 Fe 4.20 SiO₂ 0.107 P",
    "Sinter feed 60.90 Fe 5.20 SiO₂ 0.076 P",
    "Low-phos fines 60.00 Fe 4.60 SiO₂ 0.072 P",
  ]
  expect tab.is_visible("Unloader 1 reaches piles A to C, at 8,000 t/h.")
  expect tab.has_text(css(".help"), "A waiting train costs $1,200/h.")
}

test "the help explains top-ups" {
  tab = open_tab("/")
  tab.click("How it works")
  expect tab.texts(css(".help ol li"))[3].starts_with("Top up a cargo. On its card,")
}
