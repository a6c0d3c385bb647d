// One car's row of the board.
import page
import ../changes/commands
import ../changes/drag
import ../planner
import ../ready_time { ReadyTime }
import ../rules/cars { Car, Step }
import ../rules/clock { Span, WallTime }
import ../rules/days { Direction }
import ../rules/replanning
import ../words
import ./gesture
import ./heading
import ./outline { Numbers, Outlines }
import ./placed { Placed }
import ./scale

const promise_label_width = 4 * clock.hour

pub view CarRow(car: Car) {
  live marks = outline.marks(planner.found, clash => clash.involves(car.id))

  // The focus goes too, since tabbing down to the card would choose each row on the way.
  fn open_card() {
    planner.choose(car.id)
    Window.focus("job-card")
    Window.scroll_into_view("job-card")
  }

  // A click would be lost if the button moved between the press and the release.
  fn uncover_for_keys() {
    if page.rect(".row-head:focus-visible") is not none { heading.uncover(car.id) }
  }

  fn press(key: KeyEvent) {
    direction = take_arrow(key) else return
    if key.repeat { return }
    commands.move_by_day(car.id, direction)
    scroll_to(car, "row-{car.id}")
  }

  <div
    id="row-{car.id}"
    class="board-row car"
    class.chosen={planner.chosen?.id == car.id}
    role="group"
    aria-label={planner.name_of(car)}
    on.focusin={planner.choose(car.id)}
  >
    <button
      class="plain row-head"
      aria-label="Open the {planner.name_of(car)}’s job card"
      on.click={open_card()}
      on.focus={uncover_for_keys()}
      on.keydown={press(event)}
    >
      <span class="car-name">
        <b>{car.vehicle}</b>
        for index, part in words.customer_parts(car, planner.names) key index {
          <span class="muted" class.wide-only={planner.names.tag(car) == :plain}>" {part}"</span>
        }
      </span>
      <span class="ready" class.wrong={car.is_late()}>
        "Ready " <ReadyTime id={car.id}/>
        if planner.plan.is_collected(car) { " " <span class="collected">"Collected"</span> }
      </span>
    </button>
    <div class="track" role="presentation" on.click={planner.choose(car.id)}>
      if car.promise >= scale.left_edge {
        <Promise time={car.promise}/>
      } else if not scale.shows(car.cure()) and not scale.shows(car.reassembly.span()) {
        <p class="all-past">"Nothing to draw this week. Its times are on the job card."</p>
      }
      if drag.held is some(held) and held.before.id == car.id { <DragMarks held={held}/> }
      if scale.shows(car.cure()) { <Cure car={car}/> }
      for step in Step.all {
        if scale.shows(car.work(step).span()) { <StepBar car={car} step={step}/> }
      }
      <Outlines marks={@marks}/>
    </div>
    <Numbers marks={@marks}/>
  </div>
}

// The label goes before its line, except early on Monday, where there's no room for it.
view Promise(time: WallTime) {
  <Placed
    class="promise"
    class.early={time < scale.left_edge + promise_label_width}
    span={Span { from: time, to: time }}
  >
    <span>"Pickup {words.time_of_day(time)}"</span>
  </Placed>
}

// Shows where the steps that have moved were, and when the one that's held would start.
view DragMarks(held: drag.Held) {
  for step in Step.all {
    was = held.before.work(step)
    if was != held.after.work(step) { <Placed class="trace" span={was.span()}/> }
  }

  aimed = held.after.work(held.step).span()

  <Placed class="aim" span={aimed}><b>{words.moment(aimed.from)}</b></Placed>
}

// The cure can't be parted from the paint, so dragging it moves that.
view Cure(car: Car) {
  cure = car.cure()

  <Placed
    class="cure fill-cure"
    class.started={replanning.has_started(car, :paint, planner.now)}
    span={cure}
    role="img"
    aria-label="{planner.name_of(car)} cure, {words.period(cure)}"
    data-tip="Out of the booth {words.moment(car.booth().to)}, and hard {words.moment(cure.to)}"
    on.pointerdown={gesture.grab(car, :paint, event)}
  >
    <Placed class="fill-wet" span={cure.overlap(car.booth())} within={cure}/>
    <span class="wait">
      if car.wait() > 0 { "waits {words.duration(car.wait())}" } else { "no wait" }
    </span>
  </Placed>
}

view StepBar(car: Car, step: Step) {
  fn press(key: KeyEvent) {
    direction = take_arrow(key) else return
    commands.nudge(car.id, step, distance_for(direction, key.shift), key.repeat)
    scroll_to(car, "step-{car.id}-{step.name}")
  }

  work = car.work(step)
  has_started = replanning.has_started(car, step, planner.now)

  <Placed
    id="step-{car.id}-{step.name}"
    class="step"
    class.started={has_started}
    span={work.span()}
    role="slider"
    tabindex="0"
    aria-label="{planner.name_of(car)} {step.name}"
    aria-readonly={has_started}
    aria-valuemin={min(work.start, replanning.earliest_from_now(car, step, planner.now))}
    aria-valuemax={clock.horizon - work.length}
    aria-valuenow={work.start}
    aria-valuetext={words.period(work.span())}
    data-tip="{step.title}, {words.period(work.span())}"
    on.focus={heading.uncover(car.id)}
    on.keydown={press(event)}
    on.pointerdown={gesture.grab(car, step, event)}
  >
    for day, stretch in work.stretches().filter(scale.shows) key day {
      <Placed class="stretch fill-{step.name}" span={stretch} within={work.span()}>
        <span>{step.title}</span>
      </Placed>
    }
  </Placed>
}

// Which way a left or right arrow points. Any other key is left to the browser, and so is an arrow
// with Alt, Ctrl or ⌘.
fn take_arrow(key: KeyEvent) -> Direction? {
  if key.alt or key.ctrl or key.meta { return none }
  direction = try direction_for(key.key)
  key.prevent_default()
  direction
}

table direction_for(key: Str) -> Direction? {
  "ArrowLeft"  => :earlier
  "ArrowRight" => :later
  _            => none
}

table distance_for(direction: Direction, has_shift: Bool) -> i8 {
  :earlier | false => -1
  :later   | false => 1
  :earlier | true  => -clock.hour
  :later   | true  => clock.hour
}

// Shows the part of a car's row that a key has just moved.
fn scroll_to(car: Car, part_id: Str) {
  heading.scroll_back_to(car.id)
  Window.scroll_into_view(part_id)
}
