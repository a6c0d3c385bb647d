// The job card, where everything about the chosen car can be changed.
import browser
import icons { Icon }
import page
import ../changes/commands
import ../planner
import ../ready_time { ReadyTime }
import ../rules/cars { Car, Drying, Step }
import ../rules/clock
import ../rules/days { Direction }
import ../rules/finishes { Finish }
import ../rules/work
import ../words
import ./inputs { HoursField, NameField }
import ./time_button { TimeButton }

pub view JobCard(car: Car) {
  <section id="job-card" class="panel screen-only" tabindex="-1" aria-labelledby="job-title">
    <header>
      <h2 id="job-title">"Job card: {planner.name_of(car)}"</h2>
      <button
        class="ghost small"
        data-tip="Put each step after the repair at its first free time"
        on.click={commands.close_up(car.id)}
      >
        <Icon name={icons.arrow_left_to_line}/>"Close up steps"
      </button>
      <button
        class="ghost small"
        aria-label="Remove the {planner.name_of(car)}"
        on.click={commands.remove(car)}
      >
        <Icon name={icons.trash}/>"Remove"
      </button>
    </header>
    <Names car={car}/>
    <DayLine car={car}/>
    for step in Step.all {
      <StepLine car={car} step={step}/>
      if step == :paint { <CureLines car={car}/> }
    }
    <PromiseLine car={car}/>
    <CollectedLine car={car}/>
  </section>
}

view Names(car: Car) {
  <div class="names">
    <NameField
      label="Vehicle"
      name={car.vehicle}
      on.enter={commands.rename(Car { ..car, vehicle: value })}
    />
    <NameField
      label="Customer"
      name={car.customer}
      on.enter={commands.rename(Car { ..car, customer: value })}
    />
    <NameField
      label="Damage"
      name={car.damage}
      is_optional
      on.enter={commands.rename(Car { ..car, damage: value })}
    />
  </div>
}

view DayLine(car: Car) {
  // The clashes above the card come and go, which would put another control under the next tap.
  action move(direction: Direction) {
    overlap if running

    before = page.rect("#job-card .days") else panic("the card isn't drawn")
    commands.move_by_day(car.id, direction)
    await next_draw()

    // The card may have gone, if another tab had removed the cars.
    if page.rect("#job-card .days") is some(after) { window.scroll_by(0.0, after.y - before.y) }
  }

  <div class="line">
    <b>"Move work"</b>
    <div class="days">
      for direction in Direction.all {
        <button
          class="small"
          on.click={move(direction)}
          on.keydown={if event.repeat and event.key == "Enter" { event.prevent_default() }}
        >
          "A day {direction.name}"
        </button>
      }
    </div>
  </div>
}

view StepLine(car: Car, step: Step) {
  span = car.work(step).span()

  <div class="line">
    <b><i class="swatch fill-{step.name}"></i>{step.title}</b>
    <TimeButton
      label={step.title}
      subject="The {planner.name_of(car)}’s {step.name}"
      kind={:start}
      time={span.from}
      on.enter={commands.move(car.id, step, clock.shop_time(value))}
    />
    <HoursField
      id="hours-{step.name}"
      label="{step.title} length"
      length={car.work(step).length}
      least={1}
      most={work.longest}
      on.enter={commands.resize(car.id, step, value)}
    />
    <span class="outcome">"ends {words.moment(span.to)}"</span>
  </div>
}

view CureLines(car: Car) {
  <div class="line">
    <b><i class="swatch fill-wet"></i>"Cure"</b>
    <span>"Dry enough to move after"</span>
    <HoursField
      id="hours-to-move"
      label="Drying in the booth"
      length={car.drying.to_move}
      least={0}
      most={car.drying.to_harden}
      on.enter={commands.set_drying(car.id, Drying { ..car.drying, to_move: value })}
    />
    <span class="outcome">"out {words.moment(car.booth().to)}"</span>
    <span class="continued">"Hard after"</span>
    <HoursField
      id="hours-to-harden"
      label="The full cure"
      length={car.drying.to_harden}
      least={car.drying.to_move}
      most={cars.longest_drying}
      on.enter={commands.set_drying(car.id, Drying { ..car.drying, to_harden: value })}
    />
    <span class="outcome">"hard {words.moment(car.cure().to)}"</span>
    <div class="continued segmented" role="group" aria-label="Usual drying times">
      for finish in Finish.all {
        <button
          class="small"
          aria-pressed={finish.drying == car.drying}
          on.click={commands.set_finish(car, finish)}
        >
          {finish.title}
        </button>
      }
    </div>
  </div>
}

view PromiseLine(car: Car) {
  <div class="line">
    <b>"Promised for"</b>
    <TimeButton
      label="Pickup"
      subject="The {planner.name_of(car)}’s promise"
      kind={:pickup}
      time={car.promise}
      on.enter={commands.set_promise(car, value)}
    />
    <span class="outcome" class.wrong={car.is_late()}>"ready " <ReadyTime id={car.id}/></span>
  </div>
}

view CollectedLine(car: Car) {
  can_tick = planner.plan.is_ready_now(car)

  <div class="line">
    <label class="tick">
      <input
        type="checkbox"
        checked={planner.plan.is_collected(car)}
        disabled={not can_tick}
        aria-describedby={if can_tick { none } else { "tick-hint" }}
        on.change={commands.tick(car, checked)}
      />
      <b>"Collected"</b>
    </label>
    if not can_tick {
      <span id="tick-hint" class="hint muted">
        "It can be ticked once its call says that it’s ready now."
      </span>
    }
  </div>
}
