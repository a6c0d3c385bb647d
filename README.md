# Booth and Cure Planner

This page helps the manager of a body shop with one paint booth to tell customers when their cars will be ready. It shows the week with a row for each car, outlines the clashes, and shows where paint can dry overnight. The jobs and drying times are made up. There's no server, and the plan is kept in the browser.

It's written in Stet. Run these from the project's top:

    stet run --watch    # serves the page at http://127.0.0.1:8080
    stet prove          # proves the rules
    stet test           # runs the tests, many of them in Chromium
    stet test --scripts # also prints the page to PDF, and checks its sheets
    stet release        # writes the site to site/dist

## Try it

1. Open the page. If you've changed the plan before, press Reset and then Replace. The sample week has four clashes, and the first is that the Golf and the Outback both need the booth on Tuesday from 10:30 to 12:00.
2. In the Golf's row, find the paint at Tue 08:00. The cure after it says "waits 7 h", which is how much of it falls in open hours.
3. Drag the paint to the right until its label says Tue 15:00, and let go. The line above the board says "The Golf’s paint is now Tue 15:00–17:00. All of its cure now falls in closed hours."
4. Three clashes are left, and "Promises kept" has gone from 1 of 6 to 3 of 6. The morning call to Mr Brandt now says "It can be picked up from Wed 12:00."
5. Press Undo to get the sample week back.

## The rules

A bullet that begins with **Proved** is proved for every plan. The rest are only tested, unless [How the rules are checked](#how-the-rules-are-checked) says more.

### Time

- The shop is open 08:00–17:00, Monday to Friday, and times go by quarter hours. Work can spill into next week, but no further, though a cure may run on. Times go back as far as the Monday four weeks ago, and read as "last Fri 14:00" or "Fri 2 weeks ago 14:00".
- A car has four hands-on *steps*, in order: repair, primer, paint and reassembly. Each takes at most 45 hours, and the paint's *cure* at most 72. A car's *wait* is the part of its cure that falls in open hours.
- **Proved:** A step is done in open hours only, and its parts add up to its length. The cure starts with the last coat, and takes its full time by the wall clock.
- **Proved:** A car's *ready time* is the first time at which its work is done, its paint is hard, and the shop is open or just closing. It doesn't allow for clashes.
- *Now* is set by the button above the board, in a small form that takes its day and time together. It's in this week's open hours or just at closing. It can go back, never moves by itself, and moves no step. The sample week, and a plan that was saved without a now, have Mon 08:00.
- **Proved:** A step *has started* if it begins before now. No drag, arrow key, day's move, fix, closing up or booking changes such a step, or puts a step or a promise before now.

### Clashes

- **Proved:** A car holds the booth from its first coat until it's dry enough to move. Two cars are flagged exactly when both would hold it at once.
- **Proved:** Primer or paint that would run past closing is always flagged, with how far past it would run. So are reassembly on soft paint and a missed promise. Nothing is flagged falsely or twice, and no car is paired with itself.
- The booth is the only thing that cars compete for, and primer is sprayed outside it. Spraying stops at closing like any other work, so a ready time assumes no overtime, and unfinished paint holds the booth all night.
- Each clash, even one in the past, has a number and a sentence below the board.

### Moving a step

- Drag a step along its row, or drag a cure to move its paint. A finger rests on the step first, and Escape gives the drag up. The left and right arrows move a step by 15 minutes, or by an hour with Shift. A step that has started only says so.
- **Proved:** Moving or resizing a step pushes only that car's later steps, and pulls nothing along. They keep their lengths, and go just clear of the step before. Paint that ends later pushes the reassembly clear of its cure, and nothing else pushes the reassembly.
- **Proved:** A step that's moved earlier stops at the end of the step before it. A drag or an arrow key also stops at now.
- **Proved:** A move or a new length is refused only if it can't fit by the end of next week, along with the steps that it pushes. A drag stops at the last time that fits.

### Moving a car's work

- Tab to a car's name on the board, and the left and right arrows move its work by a day. Shift makes no difference, and a held key moves it once. "A day earlier" and "A day later" on its job card do the same, and stay under the finger as clashes come and go.
- **Proved:** Each step that hasn't started lands exactly one working day away, at the same time of day, so Friday and Monday are a day apart. Nothing is pushed or closed up, even to avoid soft paint. No other car changes, and no length, drying time, promise or Collected tick.
- **Proved:** A day's move is refused exactly when every step has started, or a step would start before now, start before the one ahead has ended, or end after next week.
- A refused move changes nothing, and a toast says why. The sentence for one that's made doesn't mention the steps that stayed.
- **Proved:** "Close up steps" keeps the repair, the lengths and the promise. The other steps that haven't started go to the soonest times with a free booth, no spraying past closing and no soft paint. If there are such times, they're found, though they may miss the promise. A started step's clash doesn't stop it.

### The job card

- Click a car's name, or press Enter on it, to go to its card. The card records what really happened, so its fields can change a started step, and can put a step or a promise on any working day that the plan covers.
- What's typed is entered by Enter or by leaving the field. An entry depends only on the value that it ends on.
- A step's or a promise's "Change" button opens a form for its day and time. Pick them in either order, and press Set or Enter, which makes one move. Cancel and Escape say what was dropped, and a click outside does nothing.
- The browser asks before it leaves the page with typing or a picked time that hasn't been entered.
- In a list of days, a weekday alone means this week's. The others are listed, and typed, as "next Tue", "last Tue" and "2 weeks ago, Tue".
- Hours are digits with at most one point or comma, so `1,000` is one hour. Spaces around them are ignored, and they're rounded up to a quarter hour. Hours that are blank, out of range or anything else, such as `0:30`, `-1` or `1e1`, go back, with a sentence that says what's allowed.
- Up and Down change hours by a quarter, and each press shows and is saved at once. All the presses until Enter or leaving the field start from the plan as it was before the first, so Down takes back what Up pushed.
- Changing a drying time moves nothing, and shows any clash that results.

### Suggested fixes

- A clash has a fix to click, if one is found. A fix that leaves its car late says when it would be ready.
- **Proved:** A fix clears its clash and adds no other. It changes one of that clash's cars by a move, by closing up or by promising it for its ready time, and does nothing else. A fix for a missed promise gives a time that the shop can keep, so there's none that would leave the call held back.
- **Proved:** A fix may make another clash worse. Each booth clash that would grow gets a note, in order, with its present number and its new overlap by the wall clock. No other clash gets one, not even spraying that would run further past closing.
- It's too late for a fix once the clash's step has started (both paints, for the booth), or a late car's ready time is before now.
- A click first enters any typing, and then applies only the fix that its button showed. If the typing changes that fix's words or notes, or takes it away, a toast says so and nothing is applied.

### Morning calls and figures

- **Proved:** Each car has a call, for what to tell its customer. It gives out the ready time exactly when the shop can do the car's steps: no spraying runs past closing, the car has the booth to itself, and its paint is hard before reassembly. Otherwise it holds the time back, and lists just the clashes that are in the way. It's marked late exactly when the promise is missed, and ready now exactly when the time that it gives out has come.
- A time that's held back is followed by "not firm" in the calls, the row's head and the job card, even if the car is late. Phones and paper have the mark too.
- **Proved:** "Promises kept" counts just the cars whose steps the shop can do by their promise. "Not firm" counts the calls that are held back and aren't late.
- "Not firm" shows only if there are any, and "Promises kept" is red only if a promise is missed. The figures for curing count each car's whole cure, even one in an earlier week.

### Cars that come and go

- "Add car" takes a car that arrives today or later, and says when it would be ready before you book it. Remove doesn't ask first.
- **Proved:** A new car has the names, lengths and drying times that were asked for. It starts at opening time on the day that it arrives, or now if that's later, and at 17:00 that means the next opening. It adds no clash, is ready as soon as it can be, and is promised for closing time on the day that it's ready. It's turned away only if there's no room.
- **Proved:** A collected car is always ready by now, with a firm time. It can be ticked exactly when its call is marked ready now. Changing, adding or removing a car, or setting now, ticks nobody, and clears just the ticks that could no longer be made.
- A collected car leaves the calls, but keeps its row and counts in the figures. A cleared tick is reported above the board and in a toast. Undo brings it back, but putting now forward again doesn't.
- **Proved:** "Start next week" keeps just the uncollected cars, in order. Each is the same job with the same clashes and outlook, and its times are exactly seven days earlier. Now becomes Mon 08:00. It's refused exactly when a step or a promise would then be too far back, and just those cars are found.
- "Start next week" names any such cars, and otherwise asks first. If another tab changes the plan while it's asking, a yes only says so.
- **Proved:** A car's name gains its customer exactly when another car has the same vehicle, as in "Golf (Mr Brandt)". It gains a number exactly when another has the same customer too, as in "Golf (Mr Brandt, 2)". Those numbers rise down the rows.
- Names are compared without their capitals, the numbers begin at 1, and saved names don't change. The row's head and the calls only gain the number, as in "Mr Brandt, 2". On a phone, the head shows the customer if the vehicle is shared.

### Saving and Undo

- Every change is saved at once, and tabs share the plan. The line above the board isn't saved.
- Undo (Ctrl+Z or ⌘Z) takes back one change, with every step that it pushed, and Redo makes it again. In a field, the keys undo the typing until it's entered, and then the plan.
- A drag is one change, and so is an arrow key that's held, which moves only one step. So are an entry on the job card, a run of Up and Down, a day's move, setting now, a tick and starting next week.
- Reset asks first. Keeping the plan changes nothing, and replacing it with the sample week is one change.

### The board, on screen and on paper

- The board begins at Mon 08:00, and draws whatever reaches into the week, including a promise. A cure that ended before then isn't drawn, and a clash that was over has no outline. Other clashes are outlined and numbered, and numbers that would meet stand side by side.
- A labelled line marks now, and the past is dotted behind the steps. The board scrolls to now on opening, and whenever it changes.
- The days, the hours and the booth's row stay at the top of the window. A row that gets the focus comes out from under them, and a drag never scrolls the page up or down.
- On paper, every sheet with a car's row has the days and hours lined up above it, and no row is split. The booth's row is only on the first sheet, and the job card isn't printed. A board of more than six days labels every other hour.

## How the rules are checked

**The proofs cover what each rule works out, and not the page around it.** That a click, key or field uses the right rule on the right car, and that the answer is worded, drawn and saved rightly, is only tested. So are whether a fix is found and which is picked, the reason given for refusing a day's move, and the hours for each size of job and finish.

These are proved too:

- No fix is offered for a clash that counts as too late. Which ones count is only tested.
- Reset and "Start next week" don't go ahead until a question has been answered yes. This rests on Stet's experimental model of a page, and it's only tested that it's the right question.
- Moving, resizing, closing up, finding clashes, making the calls, finding a new car's times, setting now, ticking, starting next week and reading hours don't crash, unless the cars' ids run out.

**The compiler checks** that every change goes through the function that records a step to undo, apart from Undo, Redo and the later presses of a held arrow key or a field for hours. It also checks that a fix is only applied by the action that looks it up by the words that were clicked. That those two do their jobs rightly is only tested.

**Whenever a plan is made or loaded,** the page checks that its steps are in order, its times are in range, no paint is hard before it can be moved, promises fall in open hours or at closing, no two cars share an id, and collected cars are ready by now with a firm time. A saved plan that fails isn't used.

**The tests** compare clashes, waits, ready times and lengthened overlaps with a slow model that lives through the weeks a quarter hour at a time. They compare mixed runs of changes, undos and redos with a plain list of plans, and typed hours with whole-number arithmetic. They also try two tabs at once, and real PDFs on A4 and Letter.

## Known limits

- Stet's pages are experimental, and this one has only been tried in Chromium. High contrast mode isn't supported.
- There are no dates, only days of the week.
- A browser crash can lose the last minute's changes.
- Undo keeps the last 1,000 changes, and forgets them when the page is reloaded or another tab changes the plan.
- A car that has gone can't be ticked as collected while an old clash holds it back. Correct its job card to what really happened, or remove the car.
- On a phone, a tap on "Close up steps" can be lost just after typing a length. The length is entered, so tap again.
- If you type in a field and then put back the text that it began with, Ctrl+Z stays with the field even after Enter, until you leave it.

## Where things are

The code is in site/src, and each `.tests` file is beside what it tests.

| Place | What it has |
|-|-|
| app.stet | The page's layout, and the claims about the whole page |
| rules/ | The rules and their proofs, as plain functions. The spec functions and the slow model in model.tests repeat them on purpose, so don't merge those with the code |
| planner.stet | What the page shows of the plan, and which car is chosen |
| changes/ | The commands, the drag, Undo, saving, and the sentences that report a change |
| board/ | The board, with its scale, scrolling and gestures. Its styles are in site/board.css |
| job/ | The job card and "Add car". typing.stet says when typing is entered |
| time_form.stet | The form for a day and a time, and how now's differs from the job card's |
| words.stet | How times, cars, clashes and fixes are written |
| screen.tests, user.tests | The page tests' helpers, which read the page and act on it |

The other files there are the toolbar, the figures, the clashes, the calls and the sample week. test/paper.mjs checks the printed sheets.

The page uses Stet's look, icons, dialog, toasts, tooltips, shortcuts, extra/undo, extra/data_table for the calls, and extra/sortable's `dragging`. These parts were left:

- The shortcuts' `Listener` always leaves Ctrl+Z to a text field, so the page uses `keys_of`.
- The combobox doesn't suit a day or a time, which is one of a short, fixed list. The browser's own list also gives a phone its picker.
- extra/sortable's lists put rows in order, but a step is dropped at a time.
- extra/data_table doesn't suit the board, which is a time line, or the job card, which is a form.
- extra/zoomable scales a whole picture and pans it by dragging. The board stretches only its time, keeps the names in view, and needs the drag for its steps.
