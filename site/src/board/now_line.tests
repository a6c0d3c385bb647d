import test_tabs { BrowserTab, css, open_tab }
import ../screen { drawn }
import ../user { enter_time, set_now }

with test_tabs

fn is_in_view(tab: BrowserTab) -> Bool {
  (head, board) = (tab.bounding_box(css(".ruler > .row-head")), tab.bounding_box(css(".board")))
  [".board .now", ".now b"].all(part => {
    box = tab.bounding_box(css(part))
    box.x >= head.x + head.width - 1.0 and box.x + box.width <= board.x + board.width
  })
}

test "a labelled line marks now, with the past before it, on the screen and on paper" {
  set_time_limit(120s)
  tab = open_tab("/")
  for time in ["Mon 08:00", "Tue 08:00", "Wed 13:15", "Fri 17:00"] {
    set_now(tab, time)
    for is_printing in [true, false] {
      tab.set_printing(is_printing)
      expect tab.texts(css(".now b")) == ["Now {time}"] and is_in_view(tab)
      expect drawn(tab, ".now") == ["{time} to {time}", "{time} to {time}"]
      expect drawn(tab, ".board .past") == ["Mon 08:00 to {time}"]
    }
  }
}

test "on a phone, the board opens with now in view, and follows it when it's set" {
  set_time_limit(120s)
  tab = open_tab("/")
  tab.resize(390, 800)
  for time in ["Thu 11:00", "Fri 17:00", "Mon 16:00", "Mon 08:00"] {
    set_now(tab, time)
    expect is_in_view(tab)
    tab.reload()
    expect is_in_view(tab) and drawn(tab, ".board .now") == ["{time} to {time}"]
  }
}

test "a change that leaves now alone doesn't scroll the board back to it" {
  tab = open_tab("/")
  tab.resize(390, 800)
  tab.scroll_by(css(".booth > .row-head"), 400.0, 0.0)
  enter_time(tab, "Paint", time: "15:00")
  expect not is_in_view(tab)
}
