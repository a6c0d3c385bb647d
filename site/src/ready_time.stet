import ./planner
import ./words

// When a car will be ready. The mark comes from its morning call, so the two can't disagree.
pub view ReadyTime(id: Int) {
  call = planner.morning_calls.first_where(call => call.car.id == id) else return

  {words.moment(call.car.ready())}
  if call.is_held_back() { " " <span class="not-firm">"not firm"</span> }
}
