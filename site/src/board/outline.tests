import random
import test_tabs { BoundingBox, BrowserTab, css, open_tab }
import ../rules/cars { Car, Drying, Step }
import ../rules/clock
import ../rules/helpers { golf, moved }
import ../rules/plans { Plan }
import ../rules/work { Work }
import ../sample
import ../user { enter_time, open_with }

with test_tabs

fn are_apart(boxes: [BoundingBox]) -> Bool {
  boxes.all(box => boxes.count(other => other.overlaps(box)) == 1)
}

test "clashes that end together each have a number that can be read" {
  tab = open_tab("/")
  tab.click("Civic paint")
  enter_time(tab, "Paint", day: "Tue", time: "09:00")
  for (row, expected) in [("Golf", "2 4"), ("Paint booth", "2 3 4")] {
    numbers = css("[aria-label='{row}'] .clash-number")
    expect tab.texts(numbers).sorted().join(" ") == expected
    expect are_apart(tab.bounding_boxes(numbers))
  }
}

// Cars that are all sprayed at once, with no time to dry, so that their outlines are narrow.
fn pile(count: Size, start: Str) -> List<Car> {
  quick = Car {
    ..golf(),
    repair: Work { start: 0, length: 1 },
    primer: Work { start: 1, length: 1 },
    paint: Work { start: 2, length: 1 },
    drying: Drying { to_move: 0, to_harden: 0 },
    reassembly: Work { start: 3, length: 1 },
  }

  List.filled_by(count, id => moved(Car { ..quick, id }, :paint, start))
}

fn shuffled(seed: u64) -> List<Car> {
  var dice = random.new(seed), week = sample.week.cars
  for edit car in week {
    for step in Step.all { car = car.with_start_near(step, dice.below(4 * clock.shift)) }
  }

  week
}

// A number touches its own outline, or is only as far off as the numbers in between make it.
fn is_by(number: BoundingBox, outline: BoundingBox, numbers: [BoundingBox]) -> Bool {
  from = min(number.x + number.width, outline.x + outline.width)
  to = max(number.x, outline.x)
  between = numbers.filter(it => it.y == number.y and it.x + it.width > from and it.x < to)

  // An outline's line is 2 pixels outside its box, and numbers are a pixel apart.
  to - from <= 2.0 + between.sum(it => it.width + 1.0)
}

fn check_numbers(tab: BrowserTab, row: Str) {
  labels = tab.texts(css("{row} .clash-number"))
  numbers = tab.bounding_boxes(css("{row} .clash-number"))
  outlines = tab.bounding_boxes(css("{row} .outline"))
  expect numbers.size == outlines.size and are_apart(numbers)

  // A row's outlines are in the order of their numbers.
  in_order = labels.sorted_by(label => (label.size, label[..]))
  (whole, track) = (tab.bounding_box(css(row)), tab.bounding_box(css("{row} > .track")))
  for index, number in numbers {
    expect is_by(number, outlines[in_order.find(labels[index]) else panic("it's there")], numbers)
    expect track.x - 0.5 <= number.x and number.x + number.width <= track.x + track.width + 0.5
    expect whole.y - number.height / 2.0 <= number.y <= whole.y + whole.height - number.height
  }
}

test "every number is clear of the others, on the board and by its outline, at any scale" {
  set_time_limit(120s)
  week = each(
    shuffled(1),
    shuffled(2),
    pile(5, "Mon 08:30"),
    pile(5, "Fri 16:30"),
    pile(12, "next Fri 16:30"),
  )
  tab = open_with(Plan { cars: week })
  for scale in ["desk", "phone", "zoomed", "paper"] {
    match scale {
      "desk" => tab.resize(1440, 900)
      "phone" => tab.resize(390, 800)
      "zoomed" => tab.click("Zoom in")
      else => {
        tab.resize(1050, 740)
        tab.set_printing(true)
      }
    }

    check_numbers(tab, ".booth")
    for car in week { check_numbers(tab, ".car:has(#step-{car.id}-paint)") }
  }
}
