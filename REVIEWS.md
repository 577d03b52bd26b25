# Reviews

## 8 January 2027, at 7a69e74

**No bug found.**

### For the owner to decide

1. **A saved slot can cost emails that a waiver would have saved, and gain nothing.** This is README.md's open question, and it's large. Start from Free-for-all, and add a priority for Flash sale and a gap of 48 hours waived for 15. No email expires. Tick "Save slots for its calendar emails", and 205 expire, while the same 287 flash sales are on time either way. Maya's Newsletter of Tue 9 Mar is held through its last 15 hours for the flash sale's slot of Fri 12 Mar, though that sale wouldn't have waited for the gap. It follows the rules as written, but the ticket would "rather send one a little close to another email than lose it". In the reviewer's model, none expires here if a gap doesn't protect a slot whose own email it will waive.
2. **Saved work can be lost in the two ways that README.md names.** A waiver that was saved a second before Chromium was killed was gone at the next start, with no warning. One stored clause with a waiver of 49 put the house rules in place of them all. That did warn, and kept the old text, but the page has no way to get it back. No input to the editor was found that saves such a clause.
3. **Within one hour, the inbox lists the first email sent on top,** though it's otherwise newest first. With only a gap of 24 hours waived for 15, Dev Fischer's flash sale follows New arrivals on Fri 12 Mar at 09:00, and is listed below it. Both show the right time.

### What was tried

All of it was on the built page, in Chromium.

- **The rules,** against a separate model of README.md and the ticket, on 150 random sets of clauses that mix waivers, slots, caps, quiet hours, cancellations, audiences and switches. The totals, the cards' counts, every square of the table, and the hours and holds of 3,125 stories all agreed.
- **The editor,** by real keys: each end of a waiver's and a gap's range, blanks, fractions, signs, spaces and other digits, a double click on Save, and Ctrl+Z while it's open.
- **Saved work:** dragging, Undo in the middle of a move, replacing one's own clauses and getting them back, two tabs on one clause, a change under an open story, full storage, and stored text that's cut short or repeats an id.
- **The rest:** changing clauses while the clock plays, the month's last hour, sorting and searching, and a phone's width. With 50 clauses and the table open, a change took 0.8 s.

## 8 January 2027, a second review, at d3177e5

**One small bug, in how the timeline is drawn.** No figure was wrong.

### The bug

**In high contrast, and in print, the timeline shows only the late emails.**

- **Input:** open the page afresh, on House rules and Maya Okafor, with forced colors on, as Windows' contrast themes set them. This was tried by Chromium's emulation, light and dark. Or print it to a PDF with "Background graphics" off, which is the default.
- **Right answer:** all 23 of her emails, of which 7 are on time, 10 late and 6 never sent. SPEC.md has the page show "which emails each customer would receive, receive late or never get", and the ordinary screen does.
- **What it did:** it drew the 10 late ones and no others, with no bars for their waits. The lanes for Flash sale, Cart reminder, Price drop and Newsletter are empty, as if nobody had planned those emails, so her three lost flash sales can't be seen. Nothing says that marks are missing, though the legend has lost the same two. The totals, and the lists below the timeline, are still right.

### For the owner to decide

1. **A tab that still runs the page from before waivers shows other totals, and can't save.** In a new tab, waive the house rules' gap for 6, which gives 958 on time. A tab left open on the build of 3919d5d shows 962 and the gap with no waiver, and gives no warning. It doesn't overwrite the waiver. Its first change says "Your changes couldn't be saved on this device", but not that a reload would help.
2. **That notice doesn't come back once it's dismissed.** Later changes look as if they were saved, and are gone after a reload. It doesn't come back in a browser that blocks storage, either.

### What was tried

All of it was on the built page, in Chromium. The queue's rules weren't modeled again.

- **The views against each other,** for all 100 customers under four sets of clauses. The Waiting, Inbox and Never sent lists agreed with the timeline at 4,780 points on the clock, as did every row of Campaigns and Customers, the busiest week and the receipts. No email's mark hides another's at a width of 1,400 pixels, though three customers have a visit hidden behind a purchase.
- **The crowding table's filters** under the house rules, with the list behind every square, and "Go to when it was due".
- **The notes on 215 random priorities,** against a separate model of "No effect" and "Puts no email ahead of another".
- **300 random steps** of adding, editing, removing, switching, presets, Undo, Redo and reloading. Undo always gave the right clauses, each edit's preview matched its save, and a second tab agreed at every tenth step.
- **Other tabs:** one in the back/forward cache, a frozen one, two adding a clause at once, and a save while the other asks "Replace your clauses?".
- **Input:** the field for teams by keyboard, each end of a cap's range, ranking by keyboard past a switched-off priority, Ctrl+Z in the search box, double clicks on cards at five widths, and touch on a phone in dark mode, upright and sideways.
- **Speed:** with 48 clauses, including ten priorities that save slots, the crowding table opened in 1.7 s.
