import ./helpers { at, span }

test "the shop clock stands still overnight and through the weekend" {
  expect shop_time(at("Mon 03:00")) == 0
  expect shop_time(at("Mon 09:15")) == 5
  expect shop_time(at(each("Mon 17:00", "Mon 23:45", "Tue 00:00", "Tue 08:00"))) == 9 * hour
  expect shop_time(at(each("Fri 17:00", "Sat 12:00", "Sun 09:00", "next Mon 08:00"))) == 45 * hour
}

test "between two days, work ends in the evening and starts in the morning" {
  expect ending(9 * hour) == at("Mon 17:00")
  expect starting(9 * hour) == at("Tue 08:00")
  expect ending(45 * hour) == at("Fri 17:00")
  expect starting(45 * hour) == at("next Mon 08:00")
}

expect span("Mon 15:00", "Tue 09:00").open_length() == 3 * hour
expect span("Fri 17:00", "Sun 17:00").open_length() == 0

test "both clocks run back into the weeks before" {
  expect shop_time(at("last Fri 16:45")) == -1
  expect shop_time(at(each("last Fri 17:00", "last Sun 23:45"))) == 0
  expect (ending(0), starting(-1)) == (at("last Fri 17:00"), at("last Fri 16:45"))
  expect starting(oldest) == at("Mon 4 weeks ago 08:00")
  expect next_pickup(at("last Sat 10:00")) == at("Mon 08:00")
}
