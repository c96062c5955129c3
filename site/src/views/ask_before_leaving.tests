import test_tabs { BrowserTab, css, open_tab }
import ../page_helpers { choose, type_times }

with test_tabs

test "the browser asks before a reload takes four times that have been typed" {
  tab = open_tab("/")
  tab.click("Enter this swap's times")
  type_times(tab, ["3:30", "3:31", "3:32", "3:35"])
  tab.reload()
  expect tab.browser_messages() == ["Leave site?"]
}

type Place = new_race | edited_race | rerun | new_rower | edited_rower | title

// Opens a place where the coach can type, and returns the label of a field there.
fn go_to(tab: BrowserTab, place: Place) -> Literal {
  match place {
    :new_race => tab.click("Record race")
    :edited_race | :rerun => {
      tab.click(css("#race-9"))
      tab.click(if place == :rerun { "Rerun" } else { "Edit race" })
    }
    :new_rower => tab.click("Add rower")
    :edited_rower => {
      choose(tab, "Hana Sato")
      tab.click("Edit rower")
    }
    :title => return "Club and crew"
  }

  if place is :new_rower | :edited_rower { "Name" } else { "Note" }
}

test "wherever the coach is, the browser asks before leaving just when she has typed something" {
  set_time_limit(3m)
  tab = open_tab("/")
  field = go_to(tab, Place.all[each(0..Place.all.size)])
  has_typed = each(false, true)
  if has_typed { tab.type(field, "Elm") }
  tab.reload()
  expect tab.browser_messages().has("Leave site?") == has_typed
}

test "once a change is made, the browser asks before leaving just when it couldn't be saved" {
  set_time_limit(2m)
  tab = open_tab("/")
  is_full = each(false, true)
  tab.set_storage_full(is_full)
  tab.type(go_to(tab, each(Place.edited_race, :new_rower, :title)), "Elm")
  tab.press("enter")
  tab.reload()
  expect tab.browser_messages().has("Leave site?") == is_full
}

test "a stray click beside a form keeps what has been typed" {
  set_time_limit(2m)
  tab = open_tab("/")
  field = go_to(tab, each(Place.new_race, :new_rower))
  tab.type(field, "Elm")
  tab.point_at(css("dialog"), -40.0, 40.0)
  tab.pointer_down()
  tab.pointer_up()
  expect tab.is_visible(css("dialog")) and tab.value(field) == "Elm"
}

test "a title that's half typed outlasts another tab's change" {
  (tab, other) = (open_tab("/"), open_tab("/"))
  tab.type("Club and crew", "Elm")
  other.type("Places in the boat", "2")
  tab.press("enter")
  expect other.value("Club and crew") == "Elm" and other.value("Places in the boat") == "2"
}
