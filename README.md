# Right of Way

Five teams at a garden shop all want to email the same customer on Friday. On this page you build the **clauses** that decide who gets through: priorities, minimum gaps, weekly caps, quiet hours and cancellations. The page plays a made-up March through the queues of 100 customers. It shows which emails arrive on time, late or never, and which campaigns crowd out which others.

## Starting it

The page is written in Stet, whose pages are experimental. It has no server of its own, and has only been tried in Chromium. With Stet and Node 22.15 or later installed, run this in the project's folder, and then open the address that it prints.

    stet run --watch

The page lists your clauses and shows the month's three totals, above four reports.

- **Inboxes** plays one customer's month on a timeline. An email's mark is a disc if it's on time, a ring if it's late and a cross if it's never sent, and a bar shows its wait. Click an email to read its **story**, which says what held it and for how long.
- **Crowding out** is the table of which campaigns delay or displace which others. Click a square to list its emails.
- **Campaigns** and **Customers** have the results for each campaign and each customer.

Click a clause to edit it, or click "Add" for a new one. The editor shows the month's new totals before you save.

## An example: get Maya her three flash sales

The page first opens on the house rules and on Maya Okafor's month. If you've used it before, click "Start from" and then "House rules", and click "Replace" if you're asked.

1. Look at the totals, which are **962** on time, **557** late and **383** never sent. Maya's Flash sale lane has three crosses, so she gets none of them.
2. Click the first cross. Its story ends "Without Cart reminder, it would have gone on Fri 12 Mar, 09:00." Click "Close".
3. Click the second cross. That sale was "Held 15 hours by the cap of 4 a week, behind Review request", since other emails had filled her week before it was due. Click "Close".
4. Under Priorities, click "Give priority to Promotions emails". Tick "Save slots for its calendar emails", and click "Save". Lower ranks now leave room for the sales, so two of the crosses become discs. The totals are **1,154**, **314** and **434**.
5. The first sale still loses to the cart reminder, which ranks higher. Drag the Promotions priority by its handle to the top of the list. All three sales are now on time, and the totals are **1,176**, **292** and **434**.

That had a price, since 51 more emails are never sent. Click "Crowding out" to see which campaigns now lose to which.

## The rules

### Whatever the clauses say

- Nobody gets marketing in or after the hour that they unsubscribe.
- Every purchase gets its receipt in the same hour, even after unsubscribing. Receipts don't count toward a cap or start a gap.
- A marketing email is due in a certain hour, and its offer lasts for a certain time. From when it's due it's checked every hour, and it goes as soon as nothing holds it. If its offer ends first, it's dropped.
- Emails that are waiting together take their turns in a **line**. The line goes by priority, and then by which was due first. After that, the shop's calendar goes in its own order, ahead of the emails that the customer set off.
- Time moves in whole hours, and what a customer does in an hour comes before that hour's sending.
- The month ends with March. An email whose offer would outlast it is left out of the queue and of every figure.

### The five kinds of clause

| Clause | What it does | Its limits |
|-|-|-|
| Priority | It moves its emails up the line. The highest priority that applies to an email gives it its **rank**, and emails with no priority share last place. | It only orders emails that are waiting together, unless it saves slots. |
| Minimum gap | It holds an email until that many hours have passed since the last one that it covers. | A gap is from 1 to 336 hours. |
| Weekly cap | It holds an email while the week already has that many that it covers. A week is any 168 hours in a row, and everyone starts March with an empty one. | A cap is from 0 to 21 emails. |
| Quiet hours | They hold emails between two times of every day, and may run past midnight. | The two times have to differ. |
| Cancellation | When the customer makes a purchase, visits or complains, it drops the emails that are waiting or come due in that hour. | It doesn't pause later emails. |

A clause can be limited to some teams or campaigns, and to one kind of customer, and it can be switched off. Every clause that applies has to be satisfied, so a looser cap for VIPs doesn't lift one that's for everyone.

### Waiving a gap

A gap can be waived in an offer's last hours. Its editor takes a whole number from 1 to 48, and the field starts blank, which means never.

Once an email's offer has that many hours left, or fewer, the email no longer waits for that gap. Any other gap, cap or quiet hours may still hold it. Several emails may be let through in one hour, in the order of the line. Each counts like any other, so the gap starts afresh from it.

### Saving slots

A priority can keep room for emails that aren't due yet, if you tick "Save slots for its calendar emails". The box starts unticked.

An email has a **slot** if it's on the shop's calendar, and the priority that ranks it for that customer is ticked. Cart reminders, price drops and review requests aren't on the calendar. The slot is the first hour, from when the email is due until its offer ends, in which neither quiet hours nor a cap of 0 would hold it. If there's no such hour, there's no slot.

A slot stands from the start of March until its hour comes or its email is dropped, since the queue can't foresee a cancellation or an unsubscription. Its email still has to pass every clause. The slot never moves, and isn't renewed if its email misses it.

An email gives way only to the standing slots of emails that rank strictly higher. With those counted as if they were sent, it waits in any hour in which a slot is **in its way**, which happens in two cases.

- A gap covers them both, and the slot is fewer hours away than the gap.
- A cap covers them both, and some week that includes this hour and the slot already holds as many as the cap allows.

A waiver makes no difference to this. An email gives way even in its last hours, and even if the slot's own email would be waived, so a slot can cost other emails their offers. Take only a priority for Flash sale, and a gap of 48 hours waived for 15. With the box unticked, no email expires, but 199 flash sales follow another email by 1 to 47 hours. With it ticked, none does that, and 205 emails expire.

### What a wait is blamed on

Each hour of a wait is blamed on one clause. A story lists those hours, and a clause's card counts the emails that it held up or canceled.

- Of the gaps, caps and quiet hours that hold the email, the one that will hold it longest takes the blame. A cap of 0 holds it forever, and a waived gap lifts no later than when the email's last hours begin. A tie goes to the clause that was added first.
- For a gap, or a cap above 0, the email waits **behind** the latest email that the clause counts. Within one hour, that's the last to go.
- If slots are in the email's way, take the soonest, and on a tie the one further up the line. Its priority takes the blame, and the email waits behind that slot's email, unless another clause will hold it until the slot's hour or longer.

If there are several reasons to drop an email in one hour, unsubscribing is given first, then expiry, and then the first cancellation.

A priority's card gives its rank, and says so if it has no effect or puts no email ahead of another. If it's ticked, the card then says how many emails it held up.

### Who crowded an email out

The table counts each late or expired email once, in its own campaign's row. It leaves out emails that were dropped by a cancellation or by unsubscribing.

A campaign **stood in the way** of an email if, with that campaign's emails left out of the customer's whole month, the email would have been sent in an earlier hour. For an expired email, being sent at all is enough. For the email's own campaign, all its other emails are left out. Leaving emails out frees their slots, so a campaign can stand in the way though none of its emails arrived.

1. An email's column is "No rival" if it would have done no better alone.
2. Otherwise, of the campaigns that stood in its way, its column is the one without which it would have gone soonest. A tie goes to the one that it waited behind for the most hours, and then to the leftmost column.
3. Its column is "Several together" if no campaign stood in its way.

What an email waited behind may not be its column. So unless it has no rival, its story ends by saying when it would have gone without the campaign that's named, or that leaving out any one wouldn't have helped.

### What the page shows

- An inbox has the latest hour first. Within an hour, the email further down the line is on top, and receipts are below the marketing.
- Two marks in one lane that are under 12 hours apart are drawn one above the other.
- The marks and the bars also show in print, even without background graphics, and in high contrast, where the three shares of a bar are solid, hollow and hatched.

### Keeping your clauses

Every change is saved in the browser, which is the clauses' only home. "Start from" replaces them with a ready-made set, and asks first if they're your own. Undo (Ctrl+Z or ⌘Z) takes a change back, until you reload or another tab saves.

- **If another tab has saved,** this one catches up, and refuses a change that was meant for the old clauses.
- **If storage is full or blocked,** a change still takes effect on the screen. A warning that can't be dismissed stays at the foot of the window until a save succeeds. Meanwhile that tab doesn't catch up with others, and its next save replaces theirs.
- **If the browser crashes,** a change that was saved two seconds earlier is back a moment after the page next opens. That needs the browser's IndexedDB, and the page isn't told if only that fails.
- **If the saved clauses can't be read,** the house rules stand in for them all, with a warning. One repeated id or one number out of range is enough. The next change, or any ready-made set, replaces them, and their text is kept in the browser's storage as "rulebook.unread".
- **If an older version of the page saved clauses,** they open until this version has saved any, and never after that. Their text stays where it is, as "rulebook", even if it can't be read. A tab left open on an older version may show other totals until it's reloaded, and once this version has saved, that reload loses any change that was made there.

## What is proved

`stet prove` proves these for any clauses and any customer's month.

**The queue** has its claims on `play` in [queue.stet](site/src/rules/queue.stet), in the words of [promises.stet](site/src/rules/promises.stet), and in [inbox.stet](site/src/rules/inbox.stet), [clauses.stet](site/src/rules/clauses.stet) and [waivers.stet](site/src/rules/waivers.stet).

- Nobody gets marketing in or after the hour that they unsubscribe, and every purchase has its receipt in the inbox in the same hour.
- No seven days hold more emails than a cap allows.
- Two emails are closer than a gap that covers both only if that gap has a waiver, and the later one went in its offer's last hours. In one hour, the later is the one further down the line.
- However long an email has waited, it isn't sent once its offer has expired, in its quiet hours, or after an event that cancels it. Nor is it sent before it's due.
- Every email ends up sent or dropped, just once. It's dropped in the first hour that it's due and there's a reason to, and the reason given is true.
- An email waits only in hours when a clause forbids sending it or a slot is in its way, and a gap doesn't forbid it in the hours that it waives. It's never held by an email from further down the line that went in that same hour.
- An email that expires was held in its last hour by a cap, quiet hours, a slot or a gap that has no waiver.
- The line goes by priority, then by which was due first, and then by the emails' ids.
- A clause of any kind applies to just its own audience, teams and campaigns, and to nothing while it's switched off.
- The inbox has exactly the marketing that was sent, in the order given under "What the page shows".
- Playing a month always ends, and never panics.

**Saved slots** have theirs on `play` too, in the words of [room.stet](site/src/rules/room.stet), and in [assurances.stet](site/src/rules/assurances.stet).

- An email has a slot just when "Saving slots" says so, in the hour that it says. The slot stands until that hour comes or the email is dropped.
- No email is sent while a slot of a higher rank is in its way, even in its offer's last hours.
- If every email of the top rank has a slot, and those slots keep the gaps and caps among themselves, each goes in its slot unless the customer cancels it or unsubscribes.
- What's sent in an hour never depends on what the customer does later, or on the emails that they set off for later.

**The blame, the table and the totals** have theirs in the words of [blame.stet](site/src/rules/blame.stet) and [squares.stet](site/src/reports/squares.stet), on `play` and in [crowding.stet](site/src/reports/crowding.stet) and [runs.stet](site/src/reports/runs.stet).

- Each hour of a wait is blamed on just one clause, and is behind the right email, by the rules under "What a wait is blamed on", ties included.
- Every late or expired email counts in exactly one square, by the rule under "Who crowded an email out", ties included. So a campaign is named only if it stood in the way, and one is named whenever any did.
- The table finds that out by a quick [replay](site/src/rules/replay.stet), which gives the same hour as playing the whole month without the campaign. It always replays under the clauses that the month was played under.
- An email is under "No rival" just when quiet hours or a cap of 0 would have held it for its whole wait. An email in any other column would have been sent sooner with the queue to itself.
- No campaign is named for an email unless it had a slot for that customer, or reached them before that email was sent or dropped.
- On time, late and never sent each count just those emails, and add up to all of them.

**Changes to the clauses** have theirs in [rulebook.stet](site/src/rules/rulebook.stet), [drafts.stet](site/src/rules/drafts.stet) and [app.stet](site/src/app.stet).

- Moving a clause puts it where it was asked to go. No clause is lost, repeated or changed, and the others keep their order.
- Adding, changing or removing a clause leaves the others as they were, in order.
- The editor's check refuses any waiver but a blank or a whole number from 1 to 48, and the clause gets the number that was typed.
- The page checks for another tab's saves before each call of the function that saves your clauses, and "Start from" needs a yes unless a check says that the clauses are a ready-made set.

**The made-up customers** reach the queue with every purchase, the first hour that they unsubscribed, and offers of the right length. Those claims are in [shopping.stet](site/src/month/shopping.stet).

The proofs are about calls that return, and they take the table of campaigns and their teams as given. No claim covers what the page draws, or which clauses it hands to the queue. Two rules are checked each time instead: saved clauses have to be valid as they're read, and a customer's emails have to have rising ids as each is added.

## What is only tested

`stet test --scripts` runs the tests, including the scripts in test/, which need Python 3 and Chromium.

A [slow model](site/src/rules/model.tests), which shares no helper with the queue, has to agree with it on when each email is sent or dropped, why, and what each hour of its wait is blamed on. It checks the quick replay too. They're compared on generated months, on 5,000 crowded ones, and on the page's own month under each ready-made set, with and without slots and waivers. The model also checks the page's totals, every square that it draws, and each email's column in 800 crowded months.

These have tests and no proof.

- The reason that's given is the right one when there are several for dropping an email.
- The busiest week, the counts and notes on the cards, the other figures and the wording are right. That includes a story's closing sentence.
- The reports don't panic, as they would if a wait named an unknown email.
- The made-up customers' complaints, visits and emails all reach the queue, and a later deed changes nothing that's sent before it. The campaigns that can have slots are just those on the shop's calendar.
- The editor accepts good numbers, and Save obeys its check.
- The checks for another tab's saves and for a ready-made set answer rightly.
- The page draws the right results, and its controls work. That includes the example above, editing, dragging, Undo, saving, its warnings, clauses that were saved earlier, and two tabs at once. One [script](test/crashes.py) kills Chromium two seconds after each of several sessions, and [another](test/blocked_storage.py) blocks its storage.
- Nothing in the four reports fades in print or in high contrast. A [script](test/print_and_contrast.py) reads the pixels of a real printout and of Chromium's emulated high contrast, under the house rules. Otherwise, the colors have only been looked at.

## Finding your way in the code

The program is in site/src, and each file's tests are beside it. The first three folders have no vars or views, so that their claims can be proved.

- **rules/** has the queue. Start at queue.stet, which asks two questions of each waiting email every hour. losses.stet answers whether it's still wanted. obstacles.stet answers whether anything is in its way, which is either a gap, a cap or quiet hours from blocks.stet, or a slot from slots.stet.
- **month/** makes up the shop's calendar, its customers and the ready-made sets.
- **reports/** adds up the results. Each report takes a `Run`, which is one customer's month with the clauses that it was played under, or the trips of its emails.
- **state/** has the page's state. shelf.stet stores the clauses, desk.stet makes every change to them, played.stet plays the month, and player.stet has the clock and what's being watched.
- **views/** draws the page.

The files that word the claims, and the slow model, are kept apart from the code that they check, so that one slip can't change both. The steps of the proofs are in the proofs/ folders of rules/ and reports/.

The page uses Stet's look, data table, sortable list, undo, dialog, tabs, menus, tooltips, shortcuts, MultiSelect, avatar and icons. It leaves four other parts.

- It leaves extra/panes, since the clauses need only one width, and go below the results on a phone.
- It leaves extra/zoomable, since the whole month fits across the screen. The timeline is drawn by hand, as there's no part for charts.
- It leaves widgets/range_slider, since quiet hours can run past midnight, and its range always lies between the thumbs.
- It leaves widgets/toasts, since each change shows in the totals, and Undo is always in the header.
