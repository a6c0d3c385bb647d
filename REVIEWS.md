# Reviews

## 2027-01-08, of a9a90e5

One bug changes the plan in a way that wasn't asked for, and three are small. None is in the proved rules. Each case starts from the sample week, and was seen in Chromium.

### What was tried

- 3,200 random steps on the page: day moves, arrow keys, the card's times and hours, fixes, closing up, booking, removing, now, ticks, next week, Undo and Redo. After each, the saved plan, the clashes, the calls and the card were compared with a separate model, and agreed. Fixes, closing up and bookings were checked for what they mustn't do, but not for being the soonest.
- Drags, held keys, double clicks and taps, typing that hasn't been entered, Ctrl+Z in dialogs, odd hours and names, phones from 360 px, and the print layout.
- Two tabs, a save that's cut short, and full storage. The last two are both reported on the page.
- Large weeks. A day's move took 0.3 s with 30 clashing cars, and 1 s with 60.

### Bugs, worst first

1. **A click on a fix can apply a different fix, if a field has typing that hasn't been entered.**
   - Input: on the Civic's job card, set the reassembly's day to Wed. Type 7 as its length, without Enter, and click "Close up the Civic’s steps, to be ready Tue 12:00".
   - Right: the click does what the button said, or only enters the typing, as it does when a fix's notes would change. README.md says that closing up keeps the promise.
   - Seen: nothing is closed up, and the promise goes from Tue 14:00 to Wed 15:00. The line above the board says "The Civic is now promised for Wed 15:00. Let Ms Okafor know." Undo takes it back.
   - It can also move another car. Type 22 as the Golf's "Hard after", and click or tap "Move the Golf’s paint to Tue 15:00". The Outback's paint moves there, and the Golf's stays.
2. **On a phone 360 or 375 px wide, the job card hides the minutes of each step's start.**
   - Input: open the Golf's job card at either width, with a touch screen.
   - Right: its primer reads "14:30", as it does at 390 px. These are common phones, and the card is where times are corrected.
   - Seen: "14…", and "08…" for the repair and the paint.
3. **On a phone, a tap on "Close up steps" can be lost after typing.**
   - Input: at 390 by 800 px, type 8 as the Golf's reassembly length, without Enter. Scroll up until "Close up steps" is in the middle of the screen, and tap it.
   - Right: the length is entered and the steps close up, as they do in a wide window.
   - Seen: the length is entered and the card jumps, but nothing is closed up, and nothing says so.
4. **On paper, the hours can't be read once work reaches the end of next week.**
   - Input: move the Transit a day later five times, and look at the print layout at the width of A4 landscape.
   - Right: the ruler can be read, since paper has no other way to tell when a step starts.
   - Seen: each day's hours from 10 to 16 are drawn over one another. With two moves they already touch.

### For the owner to decide

1. **Should a step's day and time be entered together on the job card, as now's are?** Today they're two moves, and what the first pushes stays pushed. Take the Corolla's primer from Wed 14:00 to Thu 08:00. Picking the time first is refused. Picking the day first leaves its paint at Thu 16:00, with two new clashes, and the car ready next Mon 12:00. The same move by arrow keys puts the paint at Thu 10:00, adds no clash, and keeps Fri 12:00. A step that has started can only be moved on the card.
2. **Should a day's move say when some steps stayed?** Set now to Mon 08:15, and move the Golf a day later, as for late parts. Its repair has started, so it stays on Monday, and the rest moves. The line still says "The Golf’s work is now a day later."
3. **May a fix run spraying further past closing, without a note?** Only a longer booth clash gets one. Keep the Corolla in the booth for 5.5 h, promise the Transit for next Tue, and set now to Thu 09:00. The booth clash's fix is "Move the Transit’s paint to Thu 16:00", which takes it from 1 h past closing to 2 h. That stays flagged.

## 2027-01-08, of 0d5cad7

Two bugs put wrong times in the plan when the job card is filled in by keyboard, and one is on paper. None is in the proved rules. The code hasn't changed since the review above, so its four bugs are still open. Each case starts from the sample week, and was seen in Chromium on Linux.

### What was tried

This review used the release build, and looked where the last one didn't.

- The job card by keyboard alone: typing into its day and time lists, open and closed, and holding keys in its fields.
- Real PDFs on A4 and Letter, with 6 and 12 cars, and printing while zoomed in or in dark mode.
- Drags while zoomed in, with the wheel turning, to both edges, into the night and onto another row. Also a swipe, a resting finger and a canceled touch. All held.
- Sorting and copying the calls, a restart of the browser, Back to a page that has to load again, a save from before there was a now, five new weeks in a row, and an empty plan. All held.
- Dark mode, high contrast, a phone on its side, Ctrl+Z on a Cyrillic keyboard, and names with markup, emoji and Arabic.

### Bugs, worst first

1. **Typing a time on the job card can push later steps, even when the time is earlier.**
   - Input: on the Civic's job card, Tab to the paint's time, which is 14:30, and type `14:00`.
   - Right: the paint is Mon 14:00–16:30, and nothing else moves, as when 14:00 is picked from the open list. README.md says that only paint that ends later pushes the reassembly.
   - Seen: the paint is right, but the reassembly goes from Tue 08:00 to Wed 08:00, and that's saved. The promise is missed, and the call says "Apologize, and offer Wed 12:00 instead." Once the typing is done, the line above the board mentions no push. If the Civic had been collected, at Tue 13:00, it loses its tick too.
   - Days do it as well. Type `Tue` as the Corolla's primer day. The primer can't go earlier, and ends up where it was, but the paint goes to Thu 16:00 and the reassembly to next Monday.
   - One entry can take several Undos. So can a held key: hold Up in the Golf's repair length until it's 8.75 h, and Undo gives 8.5 h. README.md says that holding an arrow key makes one change.
2. **Typing an earlier weekday on the job card picks that day four weeks ago.**
   - Input: on the Golf's job card, go to the promise's day, which is Wed. Type `Tue`, with the list closed, or with it open and then Enter.
   - Right: Tue 14:00. The list has a day that's called exactly "Tue".
   - Seen: "The Golf is now promised for Tue 4 weeks ago 14:00. Let Mr Brandt know." The car is late, and "Start next week" is refused because of it.
   - `Mon` does the same, and so does `Thu` for the Transit's promise. `Tue` as the Transit's repair day takes that step off the board.
3. **On paper, cars that don't fit on the first sheet have no days or hours.**
   - Input: print the sample week on A4. With six more cars booked in, all six are on the second sheet.
   - Right: each sheet with a car's row has the ruler, since paper has no other way to tell when a step starts.
   - Seen: the Transit is by itself on the second sheet, with no ruler. On Letter, the sample's rows just fit.

### For the owner to decide

1. **Should hours that are typed with a comma or a colon be understood, or refused?** In an English browser the mark is dropped as it's typed, and the rest is accepted. `1,5` as the Golf's repair length gives 15 h, and `0:30` gives 30 h, and both push its later steps. `4,5` as "Hard after" gives 45 h. The field and the line above the board do show the result.
2. **Does the board have to work in high contrast mode?** With forced colors, the hands-on steps have no fill or edge, so only their names show. The closed hours and the key's swatches vanish, and the job card cuts its times to "14…".
