// Checks the calls for cars that are ready now, and the tick for those that have gone.
import test_tabs { BrowserTab, css, open_tab }
import ./screen { call_rows }
import ./user { enter_time, set_now }

with test_tabs

const cleared = "The Collected tick is cleared for the Civic, since a collected car has to be ready by now, with a firm time."

fn advice(tab: BrowserTab) -> List<Text> { tab.texts(css("{call_rows} > :last-child")) }

fn open_with_civic_collected() -> BrowserTab {
  tab = open_tab("/")
  set_now(tab, "Tue 12:00")
  tab.click("Open the Civic’s job card")
  tab.click("Collected")
  tab
}

test "a car can be ticked once its call says that it's ready now" {
  tab = open_tab("/")
  tab.click("Open the Civic’s job card")
  set_now(tab, "Tue 11:45")
  expect advice(tab)[0] == "It can be picked up from Tue 12:00." and tab.is_disabled("Collected")
  set_now(tab, "Tue 12:00")
  expect advice(tab)[0] == "It’s ready now." and tab.is_enabled("Collected")
}

test "a late car that's ready gets an apology, and one that's held back can't be ticked" {
  tab = open_tab("/")
  set_now(tab, "Fri 17:00")
  expect tab.value("Vehicle") == "Golf" and tab.is_disabled("Collected")
  expect advice(tab)[1] == "Clear clash 1 before you confirm."
  tab.click("Open the Corolla’s job card")
  expect advice(tab)[4] == "Apologize. It’s ready now." and tab.is_enabled("Collected")
}

test "a collected car leaves the calls and their copy, but keeps its row and its count" {
  tab = open_with_civic_collected()
  tab.reload()
  expect advice(tab).size == 5 and not tab.has_text(css("#calls"), "Civic")
  expect tab.count(css(".car")) == 6 and screen.figures(tab) == ["4", "1 of 6", "33 h", "39 h"]
  expect tab.texts(css(".ready:has(.collected)")) == ["Ready Tue 12:00 Collected"]
  tab.click("Copy")
  copied = tab.copied() else ""
  expect copied.lines().size == 5 and copied.starts_with("Mr Brandt")

  tab.click("Open the Civic’s job card")
  tab.click("Collected")
  expect advice(tab)[0] == "It’s ready now." and tab.count(css(".collected")) == 0
  expect screen.news(tab) == "The Civic is back in the morning calls."
}

test "a longer reassembly clears the tick, with a sentence, and one Undo brings back both" {
  tab = open_with_civic_collected()
  tab.type("Reassembly length, in hours", "5")
  tab.press("enter")
  expect not tab.is_checked("Collected") and advice(tab)[0] == "It can be picked up from Tue 13:00."
  expect screen.news(tab) == "The Civic’s reassembly is now Tue 08:00–13:00. {cleared}"
  expect screen.toasts(tab) == [cleared]
  tab.click("Undo")
  expect tab.value("Reassembly length, in hours") == "4" and tab.is_checked("Collected")
  tab.click("Redo")
  expect screen.news(tab) == "The change was made again. {cleared}"
}

type Upset = now_goes_back | slower_cure | primer_overruns | other_car_takes_booth

test "so does any other change after which it couldn't be ticked, even to another car" {
  set_time_limit(120s)
  tab = open_with_civic_collected()
  match each(Upset.all) {
    :now_goes_back => set_now(tab, "Tue 11:45")
    :slower_cure => tab.click("Pearl")
    :primer_overruns => enter_time(tab, "Primer", time: "15:15")
    :other_car_takes_booth => {
      tab.click("Open the Golf’s job card")
      enter_time(tab, "Paint", day: "Mon")
    }
  }

  expect screen.news(tab).ends_with(cleared)
  expect tab.count(css(".collected")) == 0 and advice(tab).size == 6
}

test "a change that leaves the car ready keeps its tick, and removing it says nothing of that" {
  tab = open_with_civic_collected()
  enter_time(tab, "Pickup", day: "Mon")
  set_now(tab, "Thu 08:00")
  expect tab.is_checked("Collected")
  tab.click("Remove the Civic")
  expect screen.news(tab) == "The Civic was removed. Undo brings it back."
}
