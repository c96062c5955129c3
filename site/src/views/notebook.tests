import test_tabs { BrowserTab, css, open_tab, wait }
import ../page_helpers { open_with }
import ../rules/helpers { sheet_of }

with test_tabs

test "the notebook finds a rower's races, with their times, and opens one" {
  tab = open_tab("/")
  expect tab.texts(css("#notebook .remarks")).any(it => it.starts_with("In doubt. Gusty."))
  tab.type("Search the races", "imogen")
  wait(1s)
  expect tab.texts(css("#notebook tbody tr:has(button)")) == [
    "No. 1 Nov 2 Imogen Hale / Priya Nair 3:28.4 / 3:30.1 3:31.0 / 3:31.2 Imogen Hale 1.5 s",
    "No. 3 Nov 7 Imogen Hale / Maeve Doyle 3:26.9 / 3:29.0 3:30.2 / 3:29.2 Imogen Hale 3.1 s",
    "No. 12 Nov 28 Imogen Hale / Tess Okafor 3:39.7 / 3:31.2 3:33.5 / 3:30.8 Tess Okafor 5.8 s Set aside. Boat A caught a crab at 250 m.",
  ]

  tab.click("Open race 3")
  expect tab.texts(css("#slip .headline")) == ["Imogen Hale beat Maeve Doyle by 3.1 s"]
}

test "a notebook with no races can be printed" {
  tab = open_with(sheet_of(2, []))
  tab.type("Search the races", "rower")
  wait(1s)
  tab.set_printing(true)
  expect tab.is_visible("No races have been recorded yet.")
}

fn races_shown(tab: BrowserTab) -> List<Int> {
  tab.texts(css("#notebook td .link")).filter_map(it => it.replace("No. ", "").to_int())
}

test "a printout keeps the notebook's order, and has the races that a search has hidden" {
  tab = open_tab("/")
  tab.click(css("#notebook th button", showing: "Margin"))
  tab.type("Search the races", "imogen")
  wait(1s)
  expect races_shown(tab) == [1, 3, 12]
  tab.set_printing(true)
  expect races_shown(tab) == [9, 8, 2, 4, 1, 10, 13, 6, 7, 5, 3, 11, 12]
}
