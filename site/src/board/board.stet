// The week, with a row for the booth and one for each car.
import icons { Icon }
import ../changes/drag
import ../changes/saving
import ../planner
import ../rules/clock { Span, hour }
import ../words
import ./car_row { CarRow }
import ./gesture
import ./lanes
import ./now_line { NowLine }
import ./outline { Numbers, Outlines }
import ./placed { Placed }
import ./scale
import ./scrolling { ScrolledTogether }

// Paper has the whole board across its width. With more days than this it's `long`, and only every
// other hour is labeled there.
const most_days_for_every_hour = 6

pub view Board() {
  // The board doesn't shrink during a drag, since that would scroll it under the pointer.
  live days = max(scale.days_for(saving.settled.cars), scale.days_for(planner.plan.cars))
  var is_zoomed = false

  <section class="week" aria-label="The week">
    <div
      class="frame"
      class.zoomed={@is_zoomed}
      class.long={@days > most_days_for_every_hour}
      class.dragging={drag.held is not none}
      style.--days={@days}
      style.--day-width={scale.day_width}
      on.touchmove={if gesture.is_dragging { event.prevent_default() }}
    >
      <ScrolledTogether>
        view heading() {
          // On paper, this part is repeated at the top of every sheet.
          <div class="sheet-top">
            <Backdrop days={@days} is_labeled/>
            <Ruler days={@days} is_zoomed={edit @is_zoomed}/>
          </div>
          <BoothRow/>
        }
        view rows() {
          <Backdrop days={@days}/>
          for car in planner.plan.cars { <CarRow car={car}/> }
        }
      </ScrolledTogether>
    </div>
    if planner.plan.cars.is_empty() {
      <p class="empty">"No cars are booked in. Add one, or reset to the sample week."</p>
    } else {
      <Legend has_next_week={@days > clock.workdays_a_week}/>
    }
  </section>
}

view Backdrop(days: Size, is_labeled: Bool = false) {
  <div class="backdrop" aria-hidden="true">
    for workday in 0..days {
      closed = scale.closed_hours(workday)
      <Placed class="open-hours" span={scale.open_hours(workday)}/>
      <Placed class="closed-hours fill-closed" span={closed}>
        if is_labeled {
          <span>
            if closed.length() > clock.whole_day { "Sat Sun" } else { <Icon name={icons.moon}/> }
          </span>
        }
      </Placed>
    }
    <NowLine is_labeled={is_labeled}/>
  </div>
}

view Ruler(days: Size, edit is_zoomed: Bool) {
  <div class="board-row ruler">
    <div class="row-head">
      <button class="ghost small zoom screen-only" on.click={@is_zoomed = not @is_zoomed}>
        <Icon name={if @is_zoomed { icons.zoom_out } else { icons.zoom_in }}/>
        if @is_zoomed { "Zoom out" } else { "Zoom in" }
      </button>
    </div>
    <div class="track" aria-hidden="true">
      for workday in 0..days {
        open = scale.open_hours(workday)
        <Placed class="day" span={open}>
          <b class="caption">{words.day(open.from)}</b>
          for time in open.from..open.to by hour { <span>"{time % clock.whole_day / hour}"</span> }
        </Placed>
      }
    </div>
  </div>
}

view BoothRow() {
  live marks = outline.marks(planner.found, clash => clash is :booth(_, _))
  live bookings = lanes.stack(planner.plan.cars.filter(car => scale.shows(car.booth())))

  <div class="board-row booth" role="group" aria-label="Paint booth">
    <div class="row-head"><b>"Paint booth"</b></div>
    <div class="track">
      for booking in @bookings key booking.car.id {
        car = booking.car
        <Placed
          class="booking car-name"
          class.alone={booking.lanes == 1}
          span={car.booth()}
          style.--lane={booking.lane}
          style.--lanes={booking.lanes}
          role="img"
          aria-label="{planner.name_of(car)} in the booth, {words.period(car.booth())}"
        >
          for index, part in words.name_parts(car, planner.names) key index { <span>{part}</span> }
        </Placed>
      }
      <Outlines marks={@marks}/>
    </div>
    <Numbers marks={@marks}/>
  </div>
}

view Legend(has_next_week: Bool) {
  <ul class="legend" aria-label="Key">
    <li><i class="swatch fill-repair"></i>"Repair"</li>
    <li><i class="swatch fill-primer"></i>"Primer"</li>
    <li><i class="swatch fill-paint"></i>"Paint"</li>
    <li><i class="swatch fill-wet"></i>"Cure, holding the booth"</li>
    <li><i class="swatch fill-cure"></i>"Cure, dry enough to move"</li>
    <li><i class="swatch fill-reassembly"></i>"Reassembly"</li>
    <li><i class="swatch fill-closed"></i>"Closed, drawn short"</li>
    <li><i class="swatch fill-past"></i>"Past"</li>
    if has_next_week {
      <li class="aside screen-only"><b>"Scroll the board for next week →"</b></li>
    }
    <li class="hint for-mouse screen-only">
      "Arrow keys move a step by 15 min. Tab to a car’s name, and they move its work by a day."
    </li>
    <li class="for-touch screen-only"><b>"Rest a finger on a step to drag it."</b></li>
  </ul>
}
