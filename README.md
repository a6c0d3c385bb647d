# Booth and Cure Planner

A body shop's week, with a row for each car. It shows where repairs collide over the one paint booth, where drying can happen overnight, and what to tell each customer. The jobs and drying times are made up. There's no server, and the plan is kept in the browser.

It's written in Stet, whose pages are experimental. It has only been tried in Chromium.

    stet run --watch    # serves the page
    stet prove          # proves the rules
    stet test           # runs the tests, some of them in Chromium
    stet release        # writes the site to site/dist

## Using it

- **Drag a step** along its row, and Escape gives the drag up. A finger rests on the step first. The left and right arrows move it by 15 minutes, or an hour with Shift. Dragging a cure moves its paint.
- **Clashes** are outlined and numbered. Each has a sentence below the board, and a fix to click if one is found.
- **The job card** has the chosen car's times, its two drying times and its promise.
- **Morning calls** says what to tell each customer, and holds a time back while a clash puts it in doubt.
- **Add car** finds the first gap in the booth, and says when the car would be ready before you book it.
- **Undo** (Ctrl+Z or ⌘Z) takes back any change, until the page is reloaded or another tab changes the plan.

## Its rules

The rules are in site/src/rules, which has no vars or views. These are proved there, for calls that return:

- **Hands-on work stops at closing.** Every part of a step is in open hours, and the parts add up to its length.
- **Curing carries on.** It starts with the last coat and takes its full time by the wall clock.
- **A car holds the booth until it's dry enough to move.** Two cars are flagged exactly when there's a time at which both are between their first coat and being movable.
- **Spraying that would run past closing is always flagged,** and so are reassembly on soft paint and a missed promise. None of those is flagged falsely. That each clash is listed once, and no car is paired with itself, is only tested.
- **A move pushes only that car's later steps.** They keep their lengths, and go no further than just clear of the step before. Earlier steps and other cars don't change. Putting paint off never leaves the reassembly on soft paint.
- **A ready time is safe to give out.** By then the work is done, the paint is hard, and the shop is open or just closing. No open time is added beyond that.
- **Closing up a car's steps** leaves it with a free booth, no spraying past closing and no soft paint, and a new car is promised no sooner than it's ready. That a slot is found at all, and that it's the first, is only tested.

A car's steps are always in order, and no two cars share an id. Both are checked whenever a plan is made or loaded.

These are only tested:

- **Undo puts back every step that a move pushed,** as one change.
- A suggested fix clears its clash and adds no other. It may lengthen one that's already there.
- The sentences, the totals, the morning calls, and where everything is drawn.
- Dragging, the keys, the forms, saving, and two tabs at once.

The clashes, waits and ready times are also compared with a slow model that lives through the week a quarter hour at a time.

## Where the brief was silent

- The shop is open 08:00–17:00, Monday to Friday, and times go by quarter hours. Work can spill into next week, but no further. There are no dates, and no "now".
- The booth is the only thing that cars compete for. Primer counts as spraying, but is done outside the booth.
- Spraying that doesn't fit before closing stops like any other work, so its ready time assumes no overtime. Paint that's left like that holds the booth all night.
- Moving a step earlier pulls nothing along, and it stops at the hands-on step before it. "Close up steps" removes the gaps.
- Changing a drying time moves nothing, and shows any clash that results. A cure takes at most 72 hours, and a step at most 45.
- A car's *wait* is the part of its cure that falls in open hours.

## Stet's parts

It uses the look, icons, dialog, toasts, tooltips, shortcuts, extra/undo, extra/data_table for the calls, and extra/sortable's `dragging` for the gesture. These were left:

- extra/sortable's lists put rows in order, but a step is dropped at a time.
- extra/data_table doesn't suit the board, which is a time line, or the job card, which is a form.
- extra/zoomable scales a whole picture and pans it by dragging. The board stretches only its time, keeps the names in view, and needs the drag for its steps.
