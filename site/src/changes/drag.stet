// The step that's being dragged. The page shows where it would land, but the plan only changes when
// it's dropped. board/gesture.stet follows the pointer.
import ../planner
import ../rules/cars { Car, Step }
import ../rules/clock { ShopTime }
import ../rules/replanning
import ./commands
import ./saving

// The step, with its car as it was and as it would be if it were dropped now.
pub data Held { step: Step, before: Car, after: Car }

pub var held: Held? = none

pub fn lift(id: Int, step: Step) {
  car = saving.settled.car(id) else return
  planner.choose(id)
  if not commands.refuse_if_started(car, step) { @held = Held { step, before: car, after: car } }
}

// Each move starts from the car as it was, so steps that were pushed come back with the pointer.
pub fn aim(start: ShopTime) {
  now = planner.now
  if edit @held is some(held) {
    held.after = replanning.dragged(held.before, held.step, start, now)
  }
}

pub fn drop() {
  if replace(edit @held, none) is some(dropped) {
    commands.reschedule(dropped.before, dropped.after, dropped.step)
  }
}

pub fn put_back() { @held = none }
