# Reviews

## 8 January 2027, at 7a69e74

**No bug found.**

### For the owner to decide

1. **A saved slot can cost emails that a waiver would have saved, and gain nothing.** This is README.md's open question, and it's large. Start from Free-for-all, and add a priority for Flash sale and a gap of 48 hours waived for 15. No email expires. Tick "Save slots for its calendar emails", and 205 expire, while the same 287 flash sales are on time either way. Maya's Newsletter of Tue 9 Mar is held through its last 15 hours for the flash sale's slot of Fri 12 Mar, though that sale wouldn't have waited for the gap. It follows the rules as written, but the ticket would "rather send one a little close to another email than lose it". In the reviewer's model, none expires here if a gap doesn't protect a slot whose own email it will waive.
2. **Saved work can be lost in the two ways that README.md names.** A waiver that was saved a second before Chromium was killed was gone at the next start, with no warning. One stored clause with a waiver of 49 put the house rules in place of them all. That did warn, and kept the old text, but the page has no way to get it back. No input to the editor was found that saves such a clause.
3. **Within one hour, the inbox lists the first email sent on top,** though it's otherwise newest first. With only a gap of 24 hours waived for 15, Dev Fischer's flash sale follows New arrivals on Fri 12 Mar at 09:00, and is listed below it. Both show the right time.

### What was tried

All of it was on the built page, in Chromium.

- **The rules,** against a separate model of README.md and the ticket, on 150 random sets of clauses that mix waivers, slots, caps, quiet hours, cancellations, audiences and switches. The totals, the cards' counts, every square of the table, and the hours and holds of 3,125 stories all agreed.
- **The editor,** by real keys: each end of a waiver's and a gap's range, blanks, fractions, signs, spaces and other digits, a double click on Save, and Ctrl+Z while it's open.
- **Saved work:** dragging, Undo in the middle of a move, replacing one's own clauses and getting them back, two tabs on one clause, a change under an open story, full storage, and stored text that's cut short or repeats an id.
- **The rest:** changing clauses while the clock plays, the month's last hour, sorting and searching, and a phone's width. With 50 clauses and the table open, a change took 0.8 s.
