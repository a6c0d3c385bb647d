# Booth and Cure Planner

A body shop's week, with a row for each car. It shows where repairs collide over the one paint booth, where drying can happen overnight, and what to tell each customer. The jobs and drying times are made up. There's no server, and the plan is kept in the browser.

It's written in Stet, whose pages are experimental. It has only been tried in Chromium. High contrast mode isn't supported.

    stet run --watch    # serves the page
    stet prove          # proves the rules
    stet test           # runs the tests, some of them in Chromium
    stet test --scripts # also prints the page to PDF, and checks its sheets
    stet release        # writes the site to site/dist

## Using it

- **Now** is set from the button above the board, and marked by a labelled line, with the past dotted behind the steps. The board scrolls to it on opening, and whenever it changes.
- **Drag a step** along its row, and Escape gives the drag up. A finger rests on the step first. The left and right arrows move it by 15 minutes, or an hour with Shift. Dragging a cure moves its paint. A step stops at now, and one that has started only says so.
- **Move a car by a day** with the left and right arrows, when the focus is on its name on the board. Tab gets there, since a click goes on to the job card. Shift makes no difference, and a held key moves it once. The card's "A day earlier" and "A day later" do the same. Steps that have started stay where they are.
- **The days, the hours and the booth's row** stay at the top of the window while the cars scroll past. A row that gets the focus comes out from under them, and a drag never scrolls the page up or down.
- **Clashes** are outlined and numbered, and numbers that would meet stand side by side. Each has a sentence below the board, and a fix to click if one is found. A fix that leaves its car late says when it would be ready.
- **The job card** has the chosen car's times, its two drying times, its promise and its Collected tick. Click a car's name, or press Enter on it, to go to its card. What's typed is saved on Enter or on leaving the field, and until then the browser asks before it leaves the page. Hours that are blank, out of range or not a plain number go back, with a sentence that says what's allowed. Up and Down change them by a quarter hour.
- **A step's day and time, or a promise's,** are changed in a small form, which its "Change" button on the card opens. Pick them in either order, and press Set or Enter. Until then nothing changes. Cancel and Escape say what was dropped, a click outside does nothing, and the browser asks before it leaves the page.
- **Morning calls** says what to tell each customer, and holds a time back while a clash puts it in doubt. Collected cars are left out.
- **Add car** finds the first gap in the booth, and says when the car would be ready before you book it.
- **A car that has gone can't be ticked as collected while an old clash holds it back.** Correct its job card to what really happened, or remove the car.
- **Start next week** lets the collected cars go, and carries the rest over. Their earlier times read "last Fri 14:00" or "Fri 2 weeks ago 14:00", and are corrected on the job card.
- **Undo** (Ctrl+Z or ⌘Z) takes back any of the last 1,000 changes, until the page is reloaded or another tab changes the plan. Holding an arrow key makes one change, to one step. In a field, the keys undo the typing until it's entered, and then the plan.

## Its rules

### Set by the owner

- **A ready time in doubt stays, and is marked.** Exactly when a car's morning call holds its time back, "not firm" follows that time in the Ready column, the row's head and the job card, even if the car is late. Phones and paper have the mark too, though the job card isn't printed.
- **"Promises kept" counts only the cars that are On time.** Beneath it is how many have the outlook Not firm, if any do. It's red only if a promise is missed.
- **A fix may lengthen a booth clash, but says so first.** Beside its button is a note for each overlap that would grow, in the order of the clashes' present numbers, with the new overlap by the wall clock. A fix may run spraying further past closing without a note, since that stays flagged.
- **A click on a fix never applies any fix but the one that its button showed.** It first enters any typing. If that changes what the fix says, or takes it away, the click does no more.
- **Reset asks first, and Remove doesn't.** Keeping the plan changes nothing, and replacing it is one change to undo.
- **Cars that share a vehicle name, ignoring capitals, are told apart by their customers,** as in "Golf (Mr Brandt)". Those that share the customer too, also ignoring capitals, are numbered in row order, as in "Golf (Mr Brandt, 2)". The row's head and the calls only gain the number, as in "Mr Brandt, 2", and a phone shows the customer in the head of such a car. Saved names don't change.
- **What's entered on the job card depends only on the value that it ends on, and is one change to undo.** A step's day and time are one move from where the step was, and so are a promise's. A key that's held in a field is one change too. What was picked is never dropped without a word.
- **On the job card, a weekday's name alone always means this week's.** The other weeks' days are listed, and typed, as "next Tue", "last Tue" and "2 weeks ago, Tue".
- **Hours are taken as they were typed, rounded up to a quarter hour, or are refused.** A comma counts as a decimal point, and whatever else isn't a plain number, such as `0:30`, goes back.
- **The plan has a Now,** from Mon 08:00 to Fri 17:00 of this week, in open hours or just at closing. It can go back, never moves by itself, and moves no step. The sample week and older saves have Mon 08:00.
- **A step has started if it begins before now.** No drag, arrow key, fix, closing up or booking changes a started step, or puts a step or a promise before now. The job card records what really happened, so its fields can do both.
- **Moving a car by a day changes no other car, and no length, drying time or promise.** A step that it moves lands exactly one working day away, at the same time of day, so Friday and the next Monday are a day apart. Nothing is pushed or closed up, not even to avoid soft paint, and any clash is flagged as usual.
- **A day's move leaves started steps and moves the rest,** from the job card's buttons too. Its sentence doesn't mention the steps that stayed.
- **Each such press is saved, and is one change to undo.** If it can't be done, nothing changes, and a sentence says why.
- **Every clash is still flagged, and holds calls back.** It's too late for a fix once its step has started (both paints, for the booth), or a late car's ready time is before now.
- **A car can arrive today or later.** Today it starts now, or at the next opening if it's 17:00.
- **A collected car is always ready by now, and its time is firm.** Only a car whose call says that it's ready now can be ticked, and any change after which it couldn't be clears its tick and says so. It leaves the calls, but keeps its row and counts in the figures.
- **Starting next week keeps every uncollected car,** in order, with the same clashes and outlook, and shifts all its times by exactly seven days. It asks first. Collected cars leave, and now becomes Mon 08:00.
- **Times go back four weeks at most.** Next week is refused if a car would carry an older one over, and those cars are named. The board still begins on Monday, and draws whatever reaches into the week.
- **Setting now, a tick and starting next week** are each saved, and are each one change to undo.
- **On paper, every sheet with a car's row has the days and hours above its rows,** lined up with them. No row is split between sheets.
- **A browser crash can lose the last minute's changes.** That limit is accepted, and so is Undo's of 1,000 changes.

### Proved

These rules are proved, in site/src/rules. **The proofs cover what each rule works out, and not the page around it.** That a click, key or field uses the right rule on the right car, and that the answer is shown and saved, is only tested. So is the wording of every sentence and name.

**Times and clashes**

- **Hands-on work stops at closing.** A step is done in open hours only, and its parts add up to its length.
- **Curing carries on.** It starts with the last coat and takes its full time by the wall clock.
- **A car holds the booth from its first coat until it's dry enough to move.** Two cars are flagged exactly when both would hold it at once.
- **Spraying that would run past closing is always flagged,** with how far past it would run, and so are reassembly on soft paint and a missed promise. Nothing is flagged falsely or twice, and no car is paired with itself.

**Moving work**

- **Moving one step pushes only that car's later steps.** They keep their lengths, and go no further than just clear of the step before. Earlier steps and other cars don't change. Paint that ends later pushes the reassembly clear of its cure, and nothing else pushes the reassembly.
- **No drag or arrow key changes a started step, or puts a step before now.** A step that's dragged or arrowed toward the past stops at now, or at the end of the step before it.
- **A step's move or new length is refused only if it can't fit** before the end of next week, along with the steps that it pushes. A step that's dragged too far stops at the last time that fits.
- **Moving a car by a day changes no other car, and no length, drying time, promise or Collected tick.** Each step that hasn't started lands exactly one working day away, and the others stay. It's refused exactly when every step has started, or when a step would start before now, start before the one ahead has ended, or end after next week. Which reason it gives is only tested.
- **Closing up a car's steps** keeps its repair, its lengths, its promise and any step that has started. The other steps go to the soonest times from now on with a free booth, no spraying past closing and no soft paint. If there are such times, they're found. They may still miss the promise.

**Telling customers**

- **By its ready time, a car's planned work is done and its paint is hard,** and the shop is open or just closing. It's the first such time. It doesn't allow for clashes, so go by the morning call.
- **A morning call gives out the ready time exactly when the shop can do that car's steps:** neither primer nor paint runs past closing, it has the booth to itself, and its paint is hard before reassembly. Otherwise it lists just the clashes that are in the way. It's marked late exactly when the promise is missed, and ready now exactly when the time that it gives out has come.
- **A time that's held back is never counted as a promise kept.** The count is of just the cars whose steps the shop can do by their promise. "Not firm" counts the calls that are held back and aren't late. The "not firm" mark beside a time is only tested.
- **A collected car is always ready by now, and its time is firm.** A car can be ticked exactly when its call is marked ready now. Changing, adding or removing a car, or setting now, ticks nobody, and clears just the ticks that could no longer be made. Leaving a collected car out of the calls is only tested.

**Suggested fixes**

These are about the fix that's offered. That a click applies that fix is only tested. Whether a fix is found, which one is picked, and which clashes count as too late are only tested too.

- **A fix clears its clash and adds no other, but may make an existing one worse.** It changes one of that clash's cars, and keeps its names, lengths and drying times. A move pushes only later steps, closing up keeps the repair, and neither changes the promise. A new promise is for the ready time, and moves nothing.
- **No fix changes a started step, or puts a step or a promise before now.** None is offered once it's too late.
- **No fix lengthens a booth clash without a note.** Each booth clash that would grow has one, in order, with its present number and its new overlap. No other clash has one.
- **A fix for a missed promise gives a time that the shop can keep.** No new promise is offered while the morning call would hold that time back.

**New cars, next week and names**

- **A new car is the job that was asked for,** with its names, lengths and drying times. It starts at opening time on the day that it arrives, or now if that's later. It adds no clash, is ready as soon as it can be, and is promised for closing time on the day that it's ready. It's turned away only if there's no room. The hours for each size and finish are only tested.
- **Starting next week keeps every uncollected car,** in order, and no other. Each is the same job with the same clashes and outlook, and its steps, ready time and promise are exactly seven days earlier. Now becomes Mon 08:00. It's refused exactly when a car that stays would then have a step or a promise from before Monday four weeks ago, and just those cars are found. The counts in its question are only tested.
- **Cars with the same vehicle name are told apart.** A car's name gains its customer exactly when another has the same vehicle, and a number exactly when another has the same customer too. Those numbers rise down the rows. Which names count as the same, and that the numbers begin at 1, are only tested.

The rules for moving a step or a car, resizing, finding clashes, making the calls, closing up, finding a new car's times, setting now, ticking and starting next week are also proved not to crash, unless the cars' ids run out.

One rule is proved about the page itself, in site/src/app.stet, by Stet's experimental model of a page: **Reset and Start next week don't go ahead until a question has been answered yes.** That it's the right question, and that saying no changes nothing, are only tested.

### Checked by the compiler

**Every change to the plan goes through the one function that records a step to undo,** apart from Undo, Redo, a held key's repeats and hours that take the place of those just entered. Those claims are in site/src/app.stet, and cover any handler that's added later. That the function records the right plan is only tested.

**A fix is only ever applied by the one action that looks it up by the words that were clicked.** That it compares them rightly is only tested.

### Checked as it runs

A car's steps are in order and end by next Friday's closing, none of its times is more than four weeks back, its paint can be moved no later than it's hard, its promise is for a time when the shop is open or just closing, and no two cars share an id. Now is in this week's open hours or just at closing, and a collected car is ready by then, with a firm time. These are checked whenever a plan is made or loaded, and a saved plan that breaks one isn't used.

### Only tested

- **Undo puts back every step that a move pushed, or that went by a day,** as one change. Each kind of change is undone, and mixed runs of changes, undos and redos are compared with a plain list of plans. Drags have a run of their own, among held keys.
- **An entry on the job card depends only on the value that it ends on, and is one Undo.** Runs of picks and keys are compared with one move or one new length.
- **Hours are read as they were typed, or refused.** Generated numbers are compared with whole-number arithmetic. It's only proved that reading them doesn't crash.
- **A click on a fix applies the one that it showed, or none,** after typing that changes, moves or removes fixes.
- Typing each day's name in its list, and the sheets of real PDFs on A4 and Letter.
- The sentences, including those of the morning calls, the totals of curing, and where everything is drawn. That includes keeping clashes' numbers apart, cutting long names short, keeping the board's heading in view and clear of the focus, the line for now, and cutting off what began before Monday.
- Dragging, the keys, the forms, clicking a fix, saving, and two tabs at once, including one that wakes after missing a save. So is opening a plan that was saved before there was a now.

The clashes, waits, ready times and lengthened overlaps are also compared with a slow model that lives through the week a quarter hour at a time, and through the four weeks before it.

## Where the brief was silent

- The shop is open 08:00–17:00, Monday to Friday, and times go by quarter hours. Work can spill into next week, but no further. There are no dates.
- The booth is the only thing that cars compete for. Primer counts as spraying, but is done outside the booth.
- Spraying that doesn't fit before closing stops like any other work, so its ready time assumes no overtime. Paint that's left like that holds the booth all night.
- Moving a step earlier pulls nothing along, and it stops at the hands-on step before it. "Close up steps" removes the gaps.
- A day's move is refused if every step has started, or if one would land before now, before the end of a started step, or past the end of next week. Only hands-on work has to fit, so a cure may run on past that end.
- A refused day's move is explained in a toast, as other refusals are. The line above the board isn't saved, so a reload keeps the move but not its sentence. The job card's two buttons stay under the finger when clashes come or go above them.
- A plain number is digits with at most one point or comma, so `1,000` is one hour, and a sign or an exponent is refused. Spaces around it are ignored.
- In a field for hours, each press of Up or Down shows and is saved at once. All the presses until Enter or leaving the field are one change, from the plan as it was before the first, so Down takes back what Up pushed.
- Changing a drying time moves nothing, and shows any clash that results. A cure takes at most 72 hours, and a step at most 45.
- A fix's notes count as part of what it says. If a click only enters typing, because that changed the fix, a toast says so.
- A car's *wait* is the part of its cure that falls in open hours. The figures count each car's whole cure, even if that was in an earlier week.
- Now's day and time are entered together, in a small form. Entered one at a time they'd be two changes to undo, and could clear a tick on the way from Tue 16:00 to Wed 08:00.
- Closing up goes ahead around a started step that has a clash, and leaves that clash. It isn't offered as the fix for a missed promise then, since the time still wouldn't be firm.
- The board begins at Mon 08:00, so a cure that ended earlier that morning isn't drawn. A clash that was over by then keeps its number and its sentence, but has no outline. A promise in this week counts as something to draw.
- The job card offers every working day from four weeks back, for any car. Four weeks back means the Monday of that week, and a promise counts as one of a car's times.
- On paper, the booth's row is only on the board's first sheet. A board of more than six days labels every other hour, so that they can be read.
- A cleared tick is reported above the board and in a toast. Undo brings it back, but putting now forward again doesn't.
- If another tab changes the plan while "Start next week" is asking, a yes does nothing but say so. That tab may have started the week already.

## Stet's parts

It uses the look, icons, dialog, toasts, tooltips, shortcuts, extra/undo, extra/data_table for the calls, and extra/sortable's `dragging` for the gesture. These were left:

- The shortcuts' `Listener` always leaves Ctrl+Z to a text field, so the page uses `keys_of`.
- The combobox doesn't suit a day or a time, which is one of a short, fixed list. The browser's own list also gives a phone its picker.
- extra/sortable's lists put rows in order, but a step is dropped at a time.
- extra/data_table doesn't suit the board, which is a time line, or the job card, which is a form.
- extra/zoomable scales a whole picture and pans it by dragging. The board stretches only its time, keeps the names in view, and needs the drag for its steps.
