// One car's row of the board.
import ../planner
import ../rules/cars { Car, Step }
import ../rules/clock { Span }
import ../words
import ./outline { Outline }
import ./placed { Placed }

pub view CarRow(car: Car) {
  <div class="board-row car" role="group" aria-label={car.vehicle}>
    <div class="row-head">
      <span><b>{car.vehicle}</b><span class="muted wide-only">" {car.customer}"</span></span>
      <span class="ready" class.wrong={car.is_late()}>"Ready {words.moment(car.ready())}"</span>
    </div>
    <div class="track">
      <Placed class="promise" span={Span { from: car.promise, to: car.promise }}>
        <span>"Pickup {words.time_of_day(car.promise)}"</span>
      </Placed>
      <Cure car={car}/>
      for step in Step.all { <StepBar car={car} step={step}/> }
      for index, clash in planner.found key clash.id() {
        if clash.involves(car.id) { <Outline clash={clash} number={index + 1}/> }
      }
    </div>
  </div>
}

view Cure(car: Car) {
  cure = car.cure()

  <Placed
    class="cure fill-cure"
    span={cure}
    role="img"
    aria-label="{car.vehicle} cure, {words.period(cure)}"
  >
    <Placed class="fill-wet" span={cure.overlap(car.booth())} within={cure}/>
    <span class="wait">
      if car.wait() > 0 { "waits {words.duration(car.wait())}" } else { "no wait" }
    </span>
  </Placed>
}

view StepBar(car: Car, step: Step) {
  work = car.work(step)

  <Placed class="step" span={work.span()} role="img" aria-label="{car.vehicle} {step.name}">
    for day, stretch in work.stretches() key day {
      <Placed class="stretch fill-{step.name}" span={stretch} within={work.span()}>
        <span>{step.title}</span>
      </Placed>
    }
  </Placed>
}
