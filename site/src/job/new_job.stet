// The form for booking in a car, which says when it would be ready as it's filled in.
import router
import unicode
import widgets/dialog
import widgets/toasts
import ../changes/commands
import ../changes/reports
import ../changes/saving
import ../planner
import ../rules/cars { Car }
import ../rules/clock
import ../rules/finishes { Finish }
import ../rules/intake { JobSize, Request }
import ../words

pub view NewJob(on.close) {
  var request = Request {}
  live offer = intake.book(@request, saving.settled).map(car => trimmed(car))
  live is_complete =
    @offer is some(car) and not car.vehicle.is_empty() and not car.customer.is_empty()

  task guard_typing {
    run while @request != Request {}

    await router.ask_before_leaving(words.unsaved)
  }

  fn submit() {
    if commands.add(@offer else return) { return on.close() }
    toasts.show(reports.times_changed_elsewhere)
  }

  // A click outside does nothing, so that it can't lose a form that's half filled in.
  <dialog.AlertDialog aria-labelledby="new-job-title" on.close={on.close()}>
    <form on.submit={submit()}>
      <h2 id="new-job-title">"Book in a car"</h2>
      <label>"Vehicle" <input autofocus required value={edit @request.vehicle}/></label>
      <label>"Customer" <input required value={edit @request.customer}/></label>
      <label>"Damage (optional)" <input value={edit @request.damage}/></label>
      <Choices request={edit @request}/>
      <p class="alert" role="status">
        if @offer is some(car) {
          "It can have the booth {words.period(car.booth())}, and be ready {words.moment(car.ready())}."
        } else {
          {reports.no_room}
        }
      </p>
      <footer>
        <button type="button" on.click={on.close()}>"Cancel"</button>
        <button class="primary" disabled={not @is_complete}>"Book it in"</button>
      </footer>
    </form>
  </dialog.AlertDialog>
}

fn trimmed(car: Car) -> Car {
  Car {
    ..car,
    vehicle: unicode.trim(car.vehicle),
    customer: unicode.trim(car.customer),
    damage: unicode.trim(car.damage),
  }
}

view Choices(edit request: Request) {
  // Today stands in for any earlier day, as it does when the car is booked.
  today = clock.workday_of(planner.now)

  <div class="columns" style.--column-width="6rem" style.--gap="0.75rem">
    <label>
      "Arrives"
      <select value={max(@request.arrival_day, today)} on.change={@request.arrival_day = value}>
        for day in today..clock.workdays {
          <option value={day}>{words.day(clock.midnight(day))}</option>
        }
      </select>
    </label>
    <label>
      "Size of job"
      <select value={edit @request.size}>
        for size in JobSize.all { <option value={size.name}>{size.title}</option> }
      </select>
    </label>
    <label>
      "Finish"
      <select value={edit @request.finish}>
        for finish in Finish.all { <option value={finish.name}>{finish.title}</option> }
      </select>
    </label>
  </div>
}
