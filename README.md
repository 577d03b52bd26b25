# Right of Way

Five teams at a garden shop all want to email the same customer on Friday. On this page you build the clauses that decide who gets through. It plays a made-up March through the queues of 100 customers, and shows which emails arrive on time, late or never.

It's written in Stet, whose pages are experimental. It has no server, and has only been tried in Chromium.

    stet run --watch    # serves it on port 8080, and needs Node 22.15 or later
    stet test --scripts # the scripts in test/ need Python 3 and Chromium
    stet prove

## Using it

- **Clauses** set priorities, minimum gaps, weekly caps, quiet hours, and events that cancel a waiting email. Each can be limited to some teams or campaigns, and to one kind of customer. Click one to edit it, and the editor shows the month's new totals before you save. Drag priorities to rank them. A priority can also save slots for its calendar emails, and a gap can be waived in an offer's last hours.
- **Inboxes** plays one customer's month. Click a marketing email to see what held it and for how long, and which campaign stood in its way.
- **Crowding out** is the table of which campaigns delay or displace which others. Click a square for its emails.
- **Campaigns** and **Customers** have the results for each.

On the timeline, an email is a disc if it's on time, a ring if it's late and a cross if it's never sent, with a bar for its wait. Two in one lane that are under 12 hours apart are drawn one above the other. The marks and the bars of the three shares also show in print, even without background graphics, and in high contrast, where the shares are solid, hollow and hatched.

Your clauses are saved in the browser. "Start from" replaces them with a ready-made set, and asks first if they're your own. Undo (Ctrl+Z or ⌘Z) takes a change back, until you reload or another tab saves. A tab that has missed another's save catches up, and refuses a change that was meant for the old clauses.

If storage is full or blocked, a change still takes effect on the screen. From then until a save succeeds, a warning that can't be dismissed stays at the foot of the window. Meanwhile that tab doesn't catch up with others, and its next save replaces theirs.

A change that was saved two seconds before a crash is back a moment after the page next opens. That needs the browser's IndexedDB, and the page isn't told if only that fails.

Clauses that an older version of the page saved open until this one has saved any, and never after that. A tab left open on an older version may show other totals until it's reloaded, and once this version has saved, that reload loses any change that was made there.

The browser's storage is the clauses' only home, and one unreadable clause puts the house rules in place of them all, with a warning.

Try this first: Maya misses all three flash sales, though Promotions ranks second. Find out why, and get them to her.

## Saved slots

A priority's editor has a box, "Save slots for its calendar emails". It starts unticked, also in the ready-made sets and in clauses that were saved before there was a box.

An email **has a slot** if it's on the shop's calendar, and the priority that ranks it for that customer is ticked. Cart reminders, price drops and review requests never have one. Its slot is the first hour, from when it's due until its offer ends, in which neither quiet hours nor a cap of 0 would hold it. If there's no such hour, it has no slot.

A slot **stands** from the start of March until its hour comes or its email is dropped. It never moves, and isn't renewed if its email misses it. The queue can't foresee a cancellation or an unsubscription.

An email gives way only to the standing slots of emails that rank strictly higher. With those counted as if they were sent, a slot is **in its way** in any hour in which:

- a gap covers them both, and the slot is fewer hours away than the gap; or
- a cap covers them both, and some 168 hours in a row that include this hour and the slot already hold as many as the cap allows.

It then waits, is checked again each hour, and may expire. An email with a slot still has to pass every clause itself.

Of the slots in its way, take the soonest, and on a tie the one further up the line. The hour is blamed on that slot's priority, and counts as an hour behind that slot's campaign, unless another clause will hold the email until the slot's hour or longer. A ticked priority's card says how many emails have an hour blamed on it, after any note that it has no effect.

## Waiving a gap

A gap's editor has a field, "Waive it in an offer's last hours". It takes a whole number from 1 to 48, or is left blank for never. It starts blank, also in the ready-made sets and in clauses that were saved before there was a field.

Once an email's offer has that many hours left, or fewer, the email no longer waits for that gap. Each gap has its own number, so another gap may still hold it, and so may a cap or quiet hours. Several emails may be let through in one hour, in the order of the line. Each counts like any other, so the gap starts afresh from it.

In deciding which clause will hold an email longest, such a gap lifts when that email's last hours begin, if that's sooner than it would have.

**A waiver doesn't change who gives way to a saved slot.** An email in its last hours still waits while a higher rank's slot is in its way, and may expire. Otherwise it would start the gap afresh, and take the slot.

**A slot stays in a lower email's way even if the slot's own email would be waived.** The box keeps room before its email, and that can cost others their offers. Take only a priority for Flash sale, and a gap of 48 hours waived for 15. Unticked, no email expires, but 199 flash sales follow another email by 1 to 47 hours. Ticked, none does that, and 205 emails expire.

## Who crowded an email out

The table counts each late or expired email once, in its own campaign's row. Emails dropped by a cancellation or by unsubscribing aren't in it.

A campaign **stood in the way** of an email if, with that campaign's emails left out of the customer's whole month, the email would have been sent in an earlier hour. For an expired email, being sent at all is enough. For the email's own campaign, all its other emails are left out. Leaving emails out frees their slots, so a campaign can stand in the way though none of its emails arrived. The email's column is:

1. "No rival", if it would have done no better alone.
2. Otherwise, of the campaigns that stood in its way, the one without which it would have gone soonest. A tie goes to the one that it waited behind for the most hours, and then to the leftmost column.
3. "Several together", if no campaign stood in its way.

An email's story says what it waited behind, which may not be its column. So unless it has no rival, the story ends by saying when it would have gone without the campaign that's named, or that leaving out any one wouldn't have helped.

## The rules that it keeps

### Proved

**The queue,** for any clauses and any customer's month. The claims are on `play` in [queue.stet](site/src/rules/queue.stet), in the words of [promises.stet](site/src/rules/promises.stet), and in [inbox.stet](site/src/rules/inbox.stet) and [clauses.stet](site/src/rules/clauses.stet).

- Nobody gets marketing in or after the hour that they unsubscribe.
- No seven days hold more emails than a cap allows.
- Two emails are closer than a gap that covers both only if the later one went in its offer's last hours, as that gap sets them. In one hour, the later is the one further down the line.
- Every purchase has its receipt in the inbox in the same hour, whatever the clauses, and even after unsubscribing.
- However long an email has waited, it isn't sent once its offer has expired, in its quiet hours, or after an event that cancels it. Nor is it sent before it's due.
- Every email ends up sent or dropped, just once. It's dropped in the first hour that it's due and there's a reason to, and the reason given is true.
- The inbox has exactly the marketing that was sent, with the latest hour first. Within an hour, the email further down the line is on top, and receipts are below the marketing.
- An email waits only in hours when a clause forbids sending it or a saved slot is in its way. It's never held by an email from further down the line that went in that same hour. The line goes by priority, then first come, first served, and then by the emails' ids.
- A clause of any kind applies to just its own audience, teams and campaigns, and to nothing while it's switched off.
- Playing a month always ends, and never panics.

The page's customers reach the queue with every purchase, the first hour that they unsubscribed, and offers of the right length ([shopping.stet](site/src/month/shopping.stet)). That their complaints, their visits and the emails meant for them reach it too is only tested.

**Saved slots,** in the words of [room.stet](site/src/rules/room.stet), on `play` and in [assurances.stet](site/src/rules/assurances.stet).

- An email has a slot just when "Saved slots" says so, in the hour that it says. The slot stands until that hour comes or the email is dropped.
- No email is sent while a slot of a higher rank is in its way, even in its offer's last hours.
- If every email of the top rank has a slot, and those slots keep the gaps and caps among themselves, each goes in its slot unless the customer cancels it or unsubscribes.
- What's sent in an hour never depends on what the customer does later, or on the emails that they set off for later. That a later deed adds nothing else to the page's made-up month is only tested.
- With no box ticked, no email has a slot, and each wait is needed and blamed by the other rules alone.

**Waived gaps,** on `play`, and in [waivers.stet](site/src/rules/waivers.stet) and [drafts.stet](site/src/rules/drafts.stet).

- In its last hours, an email never waits for that gap after an earlier email, and no hour is blamed on the gap. It still has to leave that gap before a higher rank's saved slot, and may expire for it.
- An email that expires was held in its last hour by a cap, quiet hours, a saved slot or a gap whose field is blank.
- A gap whose field is blank keeps any two of its emails apart, and holds an email just as long whatever its offer has left.
- The editor's check refuses any waiver but a blank or a whole number from 1 to 48, and the clause gets the number that was typed. That the check accepts good numbers, and that Save obeys it, is only tested.

**The crowding table and the totals,** in the words of [blame.stet](site/src/rules/blame.stet) and [squares.stet](site/src/reports/squares.stet), and in [crowding.stet](site/src/reports/crowding.stet) and [runs.stet](site/src/reports/runs.stet).

- Each hour of a wait is blamed on just one clause. For a slot, a gap or a cap above 0, it's also spent behind just one email. Both follow the rules under "Saved slots", "Waiving a gap" and "Where the brief was silent", ties included.
- A campaign is named for an email only if it stood in that email's way, and one is named whenever any did. The table finds that out by a quick [replay](site/src/rules/replay.stet), which gives the same hour as playing the whole month without the campaign.
- Every late or expired email counts in exactly one square, by the rule under "Who crowded an email out", ties included.
- An email is under "No rival" just when quiet hours or a cap of 0 would have held it for its whole wait. An email in any other column would have been sent sooner with the queue to itself.
- No campaign is named for an email unless it had a slot for that customer, or reached them before that email was sent or dropped.
- On time, late and never sent each count just those emails, and add up to all of them.

**The list of clauses,** in [rulebook.stet](site/src/rules/rulebook.stet).

- Moving a clause puts it where it was asked to go. No clause is lost, repeated or changed, and the others keep their order.
- Adding, changing or removing a clause leaves the others as they were, in order.

### Where the proofs stop

- They're about calls that return. That the reports never panic, as they would if a wait named an unknown email, is only tested.
- They end at the values that the page is given. The table and the stories are proved to get months that were played under the clauses that they're given. No claim covers what the page draws, or which clauses it hands to the queue.
- Two claims in [app.stet](site/src/app.stet) prove that the page checks for another tab's saves before it changes your clauses, and that "Start from" needs a yes unless the clauses are a ready-made set. That those checks answer rightly is only tested, and so is replacing clauses that couldn't be read.
- They take the table of campaigns and their teams as given. That the campaigns which can have slots are just those on the shop's calendar is only tested.

Saved clauses are **checked at run time** as they're read. A repeated id or a number out of range gives way to the house rules, and the next save keeps the old text in the browser's storage as "rulebook.unread". Text that an older version saved is left where it is, as "rulebook". A customer's emails are checked too, as each is added, to have rising ids.

### Only tested

A [slow model](site/src/rules/model.tests), which shares no helper with the queue, has to agree with it on when each email is sent or dropped, why, and what each hour of its wait is blamed on. It checks the quick replay too. They're compared on generated months, 3,000 crowded ones, 1,000 more with saved slots, 1,000 with waived gaps, and the page's own month under each preset, with its boxes ticked and not, and its gap waived and not. The page's totals and every square that it draws are compared with the model too, under clauses that have audiences, and so is each email's column in 800 crowded months, half of them with saved slots and a quarter with waived gaps. These have tests and no proof:

- Which reason is given when there are several for dropping an email.
- The busiest week, how many emails a clause holds up, the other figures, the wording (including a story's closing sentence), and the made-up month itself.
- That a priority says so if it's outranked, or puts no email ahead of another.
- All that the page draws and does, including editing, dragging, undo, saving, the warning when a save fails, opening clauses that were saved earlier, and two tabs at once. The colors have only been looked at.
- That nothing in the four reports fades in print or in high contrast. A [script](test/print_and_contrast.py) reads the pixels of a real printout and of Chromium's emulated high contrast, under the house rules.
- That changes outlast a crash. Another [script](test/crashes.py) kills Chromium two seconds after each of several sessions.

## Where the brief was silent

- The month ends with March. An email whose offer would outlast it is left out of the queue and of every figure.
- Time moves in whole hours. What a customer does in an hour comes before that hour's sending.
- A week is any 168 hours in a row, and every customer starts March with an empty one.
- Every clause that applies has to be satisfied, so a looser cap for VIPs doesn't lift one that's for everyone.
- Receipts don't count toward a cap or start a gap.
- A priority orders the emails that are waiting together. Unless its box is ticked, it doesn't save a slot for one that isn't due yet.
- Emails with the same priority and due hour go in the order of the shop's calendar, and then those that the customer set off.
- If there are several reasons to drop an email in one hour, unsubscribing is given first, then expiry, then the first cancellation.
- A cancellation drops only the emails that are waiting, or come due, in its hour. It doesn't pause later ones.
- If several clauses hold an email, and no slot takes the blame, that hour is blamed on the one that will hold it longest, and a cap of 0 holds it forever. A tie goes to the clause that was added first. For a gap or a cap, it's "behind" the latest email that the clause counts, which within one hour is the last to go.

## The code

In site/src, rules/ has the queue and its proofs, month/ makes up the campaigns and customers, and reports/ adds up the results and proves the crowding table. None of those has a var or a view. state/ has the page's state, and views/ draws it.

The page uses Stet's look, data table, sortable list, undo, dialog, tabs, menus, tooltips, shortcuts, MultiSelect, avatar and icons. It leaves these parts:

- extra/panes, since the clauses need only one width, and go below the results on a phone.
- extra/zoomable, since the whole month fits across the screen. The timeline is drawn by hand, as there's no part for charts.
- widgets/range_slider, since quiet hours can run past midnight, and its range always lies between the thumbs.
- widgets/toasts, since each change shows in the totals, and Undo is always in the header.
