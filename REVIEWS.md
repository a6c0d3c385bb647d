# Reviews

## 2027-01-08, of a9a90e5

One bug changes the plan in a way that wasn't asked for, and three are small. None is in the proved rules. Each case starts from the sample week, and was seen in Chromium.

### What was tried

- 3,200 random steps on the page: day moves, arrow keys, the card's times and hours, fixes, closing up, booking, removing, now, ticks, next week, Undo and Redo. After each, the saved plan, the clashes, the calls and the card were compared with a separate model, and agreed. Fixes, closing up and bookings were checked for what they mustn't do, but not for being the soonest.
- Drags, held keys, double clicks and taps, typing that hasn't been entered, Ctrl+Z in dialogs, odd hours and names, phones from 360 px, and the print layout.
- Two tabs, a save that's cut short, and full storage. The last two are both reported on the page.
- Large weeks. A day's move took 0.3 s with 30 clashing cars, and 1 s with 60.

### Bugs, worst first

1. **A click on a fix can apply a different fix, if a field has typing that hasn't been entered.**
   - Input: on the Civic's job card, set the reassembly's day to Wed. Type 7 as its length, without Enter, and click "Close up the Civic’s steps, to be ready Tue 12:00".
   - Right: the click does what the button said, or only enters the typing, as it does when a fix's notes would change. README.md says that closing up keeps the promise.
   - Seen: nothing is closed up, and the promise goes from Tue 14:00 to Wed 15:00. The line above the board says "The Civic is now promised for Wed 15:00. Let Ms Okafor know." Undo takes it back.
   - It can also move another car. Type 22 as the Golf's "Hard after", and click or tap "Move the Golf’s paint to Tue 15:00". The Outback's paint moves there, and the Golf's stays.
2. **On a phone 360 or 375 px wide, the job card hides the minutes of each step's start.**
   - Input: open the Golf's job card at either width, with a touch screen.
   - Right: its primer reads "14:30", as it does at 390 px. These are common phones, and the card is where times are corrected.
   - Seen: "14…", and "08…" for the repair and the paint.
3. **On a phone, a tap on "Close up steps" can be lost after typing.**
   - Input: at 390 by 800 px, type 8 as the Golf's reassembly length, without Enter. Scroll up until "Close up steps" is in the middle of the screen, and tap it.
   - Right: the length is entered and the steps close up, as they do in a wide window.
   - Seen: the length is entered and the card jumps, but nothing is closed up, and nothing says so.
4. **On paper, the hours can't be read once work reaches the end of next week.**
   - Input: move the Transit a day later five times, and look at the print layout at the width of A4 landscape.
   - Right: the ruler can be read, since paper has no other way to tell when a step starts.
   - Seen: each day's hours from 10 to 16 are drawn over one another. With two moves they already touch.

### For the owner to decide

1. **Should a step's day and time be entered together on the job card, as now's are?** Today they're two moves, and what the first pushes stays pushed. Take the Corolla's primer from Wed 14:00 to Thu 08:00. Picking the time first is refused. Picking the day first leaves its paint at Thu 16:00, with two new clashes, and the car ready next Mon 12:00. The same move by arrow keys puts the paint at Thu 10:00, adds no clash, and keeps Fri 12:00. A step that has started can only be moved on the card.
2. **Should a day's move say when some steps stayed?** Set now to Mon 08:15, and move the Golf a day later, as for late parts. Its repair has started, so it stays on Monday, and the rest moves. The line still says "The Golf’s work is now a day later."
3. **May a fix run spraying further past closing, without a note?** Only a longer booth clash gets one. Keep the Corolla in the booth for 5.5 h, promise the Transit for next Tue, and set now to Thu 09:00. The booth clash's fix is "Move the Transit’s paint to Thu 16:00", which takes it from 1 h past closing to 2 h. That stays flagged.
