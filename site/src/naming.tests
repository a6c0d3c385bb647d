// Checks that the page always says which car it means.
import test_tabs { BrowserTab, css, open_tab }
import ./screen

with test_tabs

fn enter(tab: BrowserTab, field: Str, text: Str) {
  tab.type(field, text)
  tab.press("tab")
}

test "two Golfs are told apart by their customers, and then by their rows" {
  tab = open_tab("/")
  tab.click("Outback paint")
  enter(tab, "Vehicle", "Golf")
  expect tab.texts(css(".clash p"))[0]
    == "Booth taken. The Golf (Mr Brandt) and the Golf (Mrs Lindqvist) both need the booth Tue 10:30–12:00, because the Golf (Mr Brandt) is still too wet to move."
  expect tab.texts(css(".remedy"))[0] == "Move the Golf (Mr Brandt)’s paint to Tue 15:00"

  enter(tab, "Customer", "Mr Brandt")
  expect tab.texts(css(".booking"))[1..3] == ["Golf (Mr Brandt, 1)", "Golf (Mr Brandt, 2)"]
  expect [tab.value("Vehicle"), tab.value("Customer")] == ["Golf", "Mr Brandt"]

  tab.click("Open the Golf (Mr Brandt, 1)’s job card")
  tab.click("Remove the Golf (Mr Brandt, 1)")
  expect screen.news(tab) == "The Golf (Mr Brandt, 1) was removed. Undo brings it back."
  expect screen.when(tab, "Golf paint") == "Tue 10:30–12:30"
}
