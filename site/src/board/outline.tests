import test_tabs { BoundingBox, BrowserTab, css, open_tab }

with test_tabs

fn are_apart(boxes: [BoundingBox]) -> Bool {
  boxes.all(box => boxes.count(other => other.overlaps(box)) == 1)
}

test "clashes that end together each have a number that can be read" {
  tab = open_tab("/")
  tab.click("Civic paint")
  tab.type("Paint day", "Tue")
  tab.type("Paint time", "09:00")
  for (row, expected) in [("Golf", "2 4"), ("Paint booth", "2 3 4")] {
    numbers = css("[aria-label='{row}'] .clash-number")
    expect tab.texts(numbers).sorted().join(" ") == expected
    expect are_apart(tab.bounding_boxes(numbers))
  }
}
