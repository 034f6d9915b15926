# Rolling Crew Hours

A grid of crew duty times that checks overlapping rolling limits, and shows how a delay today makes
a flight next week unworkable. It runs in the browser with no server, and keeps the roster there.
It's written in Stet, whose pages are experimental, and it has only been tried in Chromium. It
checks the limits that you give it, and isn't an approved rostering system.

## Using it

    stet run --watch    # serves it at http://127.0.0.1:8080, and needs Node 22.15 or later
    stet release        # writes the site to site/dist

The first visit has a sample, in which Amara and Sofia fly RC204 today. Drag **Try a delay** past
0:45, and Amara's flight nine days later turns red.

- **Type in a cell:** `0600-1430 6:15 RC204` is the report, the release, the flying hours and an
  optional flight. `off` and `leave` are rest, and `;` separates two duties. Blocks can be pasted
  from a spreadsheet, and **Roster** opens and downloads CSV. Columns at the end of a file are
  ignored if they're wholly empty.
- **A flight's name is refused** if it reads as more times or minutes, as `1400Z-2300Z` and
  `1204-1205` do, so write `1204/1205`. So is one with hours and minutes in it, such as `2:45` or
  `2h45`: add the flying up instead. If such a name was saved before, it still loads, but a CSV file
  that has it is refused.
- **A bare number stays a name,** as in `Sim 2`, so whole hours that are typed there aren't counted.
  So do `2h` and `6H 45`, which could be an airline's code and a flight.
- **A name with a sign straight after a comma gains an apostrophe in a download,** so `RC1,+RC2` is
  opened again as `RC1,'+RC2`. With a space after the comma, it's kept as it is.
- **Two rows with the same name are two people,** whose hours aren't added together. So keep all of
  a person's duties on one row, or a breach may not show.
- **Read a cell:** `+0:45 14d duty` is the delay that it can absorb, and the limit that's reached
  first, at this duty or a later one. `−0:20` is a breach. `≥` is the delay that's safe whatever
  the blank days hold, and the smaller line under it is the delay if they're all rest. `≤` is on a
  duty that can't be confirmed, and is its slack if they're all rest.
- **The list of breaches** opens from the bar above the grid. It's in order of report, and those
  that report at the same minute are in order of row, from the top. It makes no difference who is in
  a tried delay, or how anyone came onto the roster.
- **Try delays** on one flight or several, to see the duties that they break and who could take
  or swap each. A delay isn't saved unless you keep it, or hand over one of its duties. Minutes that
  you type go to the duty that they were typed for, even if you then click another cell.
- **Point at the chart,** or tab to it and use the arrows, to slide a window across every row, with
  each person's total by their name.
- **Limits** sets the longest duty, the rest before a duty, duty and flying in any stretch of 1 to
  366 days, and a long rest. The ones that it starts with are only examples.

## Crews and delays

- **A duty's crew** is its owner, and everyone with a duty of the same flight name, ignoring
  capitals and spaces, that overlaps it as saved. Role and day don't matter. If someone has two such
  duties, the later counts. An unnamed duty has only its owner. Selecting a duty marks its crew in
  the grid.
- **The flight's figure** is in the panel, with who set it. It's the crew's deepest breach. Failing
  that, if anyone's duty can't be confirmed, it's `≤` the least slack with unknown time as rest.
  Otherwise it's the least figure, with its mark. Ties go to a `+`, and then to the higher row. It
  leaves out the flight's own tried delay and counts the others, as do the crew's figures under it.
  Cells keep each person's own figure.
- **A delay applies to the whole crew,** unless you choose just this person, and stops at the least
  room that any of them has. Each is ground or air, as the switch stood when it was last set.
  Switching changes the selected duty's delay, and no other.
- **Trying another delay keeps the earlier ones,** but replaces any that shares a duty with it.
  Select any of a delay's duties to adjust it. Cells, totals, the chart and the breach count show
  all the delays together. The panel lists them, and then every duty that they harm, compared with
  the saved roster, by report and then by row. It does so whatever is selected, even if nothing is.
- **Keep** saves them all as one step for Undo, and **Discard** drops them all.
- **A delay is dropped,** and the page says so, if an edit, an Undo or another tab changes who is in
  it, changes one of its duties or leaves it too little room. The others stay.
- **A colleague is offered a duty** only if they could take it both with their own tried delays and
  without them, and their slack counts those delays. A hand-over is saved at once. Handing over a
  delayed duty also saves that delay for everyone in it, in the same step. Other delays stay tried.

## Swaps

- **In a swap,** a colleague takes a duty, and gives its owner their only duty that reports on the
  same day. Each duty keeps its times, flying and name. Swaps are listed under a duty's offers, in
  the same order, with the colleague's flight and times. The slack is the colleague's.
- **The colleague** has to be someone who'd be offered the duty if that day of theirs were off.
  Anyone who's already offered it, or is in its crew, is left out.
- **The owner has to pass the same test** for the duty that they'd get, once their own is gone, since
  nobody is given a duty unless it and all their later ones are within limits. So there's no swap
  that leaves the owner with a later breach or a duty that can't be confirmed, even one that they
  already had. The colleague then stays ruled out, with the reason that they can't take it outright.
- **A duty that's in a tried delay can't be swapped,** on either side.
- **Swap saves it at once,** as one step for Undo. Tried delays stay, with the same people. If it
  would no longer be listed, or either duty has changed, nothing is saved and the page says so.
- **Nobody who's listed is also ruled out,** and "Nobody can take it" means no offer and no swap.
- **A harmed duty shows its first three offers and first three swaps,** with a button for the rest.
  The selected duty's own list shows them all.

## The rules that it keeps

The rules below are proved about the code in site/src/rules, whenever it gives an answer. No proof
covers what the page draws, or that it passes that code the right person, duty and limits.
*Unknown time* is every blank day, and the hours of the next day that a night duty could run into,
apart from any duty that's recorded in them.

### Hours and limits

- **Totals of duty are exact to the minute,** wherever a window's edges and midnight fall. No two of
  a person's duties overlap.
- **Flying is never undercounted,** however it's spread over a duty.
- **A duty is within a rolling limit just when every window that ends during it is,** sliding by
  the minute. The limits on length and on rest are proved against their plain definitions too.
- **How far a duty is over or under a limit is measured exactly,** except that flying can be
  overstated where a window cuts a duty. That the page shows this measure is only tested.
- **Unknown time is never counted as rest,** however long ago it was. No other time is unknown.
- **A limit is called unknown only if rest would save it.** If it's broken even with all the unknown
  time as rest, it's a breach.
- **Whatever you type on the blank days, a duty that's within its limits stays so.** A breach stays
  too, unless it's of a rest that has to match the duty before, and you type a new duty before it.
- **The list of breaches** has every duty in breach that has any hours from today on, and no other.
  It's in order of report and then of row. The page makes it in two parts, for the people who are
  delayed and for the rest, and that each person is in just one part is only tested.

### How much delay a duty can absorb

A delay *harms* a duty if it puts it over a limit, or further over. The `+` and `≥` figures allow for
anything on the blank days before a person's last duty, but not for duties that you add after it.

- **A `+` or `≥` figure is safe.** No delay up to it harms that duty or a later one, even one that a
  blank day hides.
- **A `+` figure is exact.** One more minute harms the duty and the limit that it names, or there's
  no room for it.
- **A `≥` figure may be too low.** It stops where the room ends, or at a limit that would be broken
  if all the unknown time was flown. But flying in unknown time never stops a ground delay, if every
  window that ends in that time holds the whole duty.
- **A `≤` figure, and the second figure under a `≥`, are exact** if all the unknown time is rest.
- **A flight's figure is chosen from its crew's,** as "Crews and delays" says. Everyone has room for
  a delay up to its `+` or `≥`, and nobody is harmed by it. If there's room for a minute past a `+`,
  that harms the person, duty and limit that it names.

### Trying delays

- **A crew has just the people that "Crews and delays" gives it.** Telling whether two flights' names
  are the same is only tested.
- **A delay changes just its own duties.** It moves all their releases by the same minutes, and in
  the air their flying too. It stops at the least room that any of them has. A duty is in one delay
  at most, and a new delay replaces just those that share a duty with it.
- **A delay is dropped just when** one of its duties changes, it no longer has room, or it's for a
  whole crew and that crew changes. A crew doesn't count as changed if it's as it was when the delay
  was first tried, or as the last hand-over or swap left it.
- **The list of harm has just the duties and limits that the delays harm together,** from each
  person's first delayed duty on, with the unknown time as work or as rest. It has their figures
  after the delays, and is in order of report and then of row.
- **That list agrees with the cells.** A person's only delay lists nothing of theirs up to their `+`
  or `≥`. If there's room for a minute past a `+`, it then lists the duty that the figure names.

### Offers, hand-overs and swaps

- **A colleague is offered a duty, or handed it, just when they could take it.** They have the same
  role, are known to be free, and have no blank day between it and a later duty. It and all their
  later duties are within every limit, even if all the unknown time was flown. That has to be so
  both with all the tried delays, and with none but the duty's own.
- **A swap is listed, or made, just when both people pass the tests under "Swaps",** with all the
  tried delays and with none. Its colleague isn't also ruled out, and the offers don't change.
- **The figure by a colleague's name is what the duty's cell would show.** An offer or a swap names
  their first blank day in the week after it. Those with no such day come first, and then those with
  the most slack.
- **Whoever gets a duty by a hand-over or a swap is within their limits from that duty on,** whether
  the remaining delays are all kept or all discarded. Removing just some of them isn't covered.
- **A hand-over saves that duty's delay and no other, and moves just that duty** from its owner to
  the taker.
- **A swap trades just those two duties,** with their times, flying and names. It saves no delay,
  and drops none.
- **Neither turns unknown time into rest,** or changes another delay's people, minutes or kind.

### Changing cells

- **Typing, filling or pasting changes nobody's row but those whose cells it's for,** and is refused
  if one of those people has gone. That it changes just the chosen days of a row is only tested.

### What's only tested

- That the two figures shown for a limit are its measures with the unknown time as rest and as work.
  They're compared with a minute-by-minute model, and so are slack, harm and offers. The generated
  rows have history that stops inside a window, blank days, hidden night duties, leave, two duties
  in a day, and windows of up to 28 days.
- That a flight's figure is worked out with the right other delays, and that a hand-over drops none
  of them. The model checks those, and crews, lists, offers and swaps, on rosters of four with up to
  four delays.
- That a figure is marked `+` and not `≥` when no blank day is near, and that a delay past a `≤`
  figure breaks the limit however the blank days are filled.
- That the colleagues who are ruled out are just those with no offer and no swap, and the reason
  that's given for each.
- That no list depends on how people came onto the roster, and the order of the tried delays.
- Which breach a cell names, and the count of unknown duties.
- The chart's line between its points. The totals at those points are proved.
- That a swap is saved whole and undone in one step, that a harmed duty shows three offers and three
  swaps, and that typed minutes reach their duty.
- Reading cells, limits and CSV, saving, Keep, Undo, edits from two tabs, and all that the page
  draws. Page tests read back its figures, lists, bars and chart, and one uses 60 people over 14
  months.
- That a press chooses its own cell however the rows move, and that typing outlasts a change of
  size. Touch and turning a phone are emulated.
- That what's begun for one person reaches them or nobody. Each kind of work is tried against each
  way that the rows can change. It rests on new people's ids, which are 48 random bits.
- That a tab which couldn't save keeps what another tab saves. A script tries that at a real
  Chromium's limit, with 200 people over two years and with local storage full.
- That a change outlasts a crash. The scripts in test/ kill a real Chromium, with 200 people over 14
  months and with local storage full to the last character. A power cut hasn't been tried.

These are checked as it runs, and a failure stops that one action or view: that a duty is on its
own row's timeline, that a delay which has room or a duty that's given away leaves no clash, that a
delay which wasn't dropped fits its whole crew, and that an offered or swapped duty has a slack.

## Where the brief was silent

- **All times are UTC,** so there are no clock changes. Dates run from 2000 to 2099. A duty belongs
  to the day that it reports on, and lasts less than 24 hours.
- **A roster doesn't say when in a duty the flying is done.** So when a window's edge cuts a duty,
  the window gets as much of the flying as could fit. That can overstate a total, but never
  understate one.
- **A blank day may hide a night duty.** So it's unknown from midnight, or from the release of a
  duty that runs into it, until the next day's first report. If that day is off or leave, it's
  unknown until 23:58, the latest that such a duty could end. So history has to go back a day
  further than the longest window.
- **Blank days after someone's last duty** just aren't planned yet. They don't count against any
  slack or offer, so planning them can lower it. An offer says so if there's one in the next week.
- **A blank day before a later duty may hide a duty that's right at its limit.** So the duty before
  it often shows `≥0:00` until the day is marked. `≥` errs low, and filling in may show much more.
- **Filling in a blank day can move a breach.** Where rest has to match the duty before, a short
  duty on that day takes over the breach from the duty after it. And a duty can show more than its
  `≤` once a later long rest is broken anyway, since its delay no longer makes that worse.
- **A delay makes the release later.** On the ground it adds only duty, and in the air flying too.
  So unknown time doesn't cut a ground delay short by a flying limit, if all the windows that end in
  it hold the whole duty. It still counts in a later window that cuts the duty, since a later
  release lets more of the flying fit there.
- **A flight's own delay** is any that has one of its crew's duties, even for just one person, since
  a delay on the flight would replace it. That keeps a `+` exact for what the slider then does.
- **A delay is listed under the duty that it was first tried on,** by that duty's report. Ties go to
  the delay with the highest row that reports then, whichever of those people was selected.
- **Two duties of one flight can have different crews,** if a third overlaps only one of them. A
  delay keeps the people that it was first tried for, whichever duty it's adjusted from, and the
  panel names them if they aren't that duty's crew. A hand-over or a swap never changes who is in
  another delay, even if it brings someone into that flight's crew.
- **"Just this person"** is chosen for one duty. The next one that you select starts with its crew.
- **A long rest** has to lie within the days before each release.
- **A colleague** has the same role, and is recorded as off or working on the duty's days. They're
  ruled out by leave, by any later duty that's over a limit or unknown, even one that already was,
  by a blank day before a later duty, and if the duty would begin in unknown hours. Ratings and
  whereabouts aren't known, so put what matters in the role, as in "Captain A320 LGW".
- **A click or a double click** goes to the cell that it began on, even if it ends some typing and
  so moves the rows. A block is selected with Shift, or by moving over four pixels with the button
  held.
- **Two tabs** share one roster, and each saves only what was changed in it. If both change the same
  cell, the later wins. If both change the same limit, both versions apply until one is removed.
- **Changes that couldn't be saved** stay on the screen, and are saved with the first that can be.
  If another tab saves first, they're dropped with a notice, and this tab goes on from its roster.
- **A change outlasts a crash** once it has been on the screen for five seconds, or else the page
  says that it couldn't be saved. That goes for a change in a tab that still has an older version of
  the page too, so long as a newer one is open. The backup needs 25 characters of local storage to
  tell whether it's newer than the roster. If the roster leaves fewer, the backup is trusted, and so
  wins over a change that an older page made with no newer one open.
- **Typing that isn't saved yet** waits while you're in another window, or as this one changes size,
  and the browser asks before a reload would lose it. A delay that's only being tried is dropped
  without asking.
- **The notice of a dropped delay** stays until it's dismissed, since the change may have been made
  in another tab. Opening a file or starting again drops every delay, in every tab.
- **What you've begun for someone stays with them** as other rows come and go, in any tab. That's a
  tried delay, typing that waits, an open Edit person and the selection. If their row goes, the
  first three are dropped with a notice. So are typed minutes, if their duty changes.
- **Everyone in an opened file is a new person,** even if they have the same name as before, and so
  is anyone who's added. A tab that still has an older version of the page numbers a file's rows
  from 1, and so can mix up the people of a roster that was made with such a page. Reload it first.
- **If another tab takes the selected person away,** nothing is selected until you click a cell or
  press an arrow. If this tab does, the cursor goes to whoever then has that row. A block shrinks to
  one cell if someone who wasn't in it comes between its rows.
- **Handing over** leaves a day off behind, if the day has no other duty.

## The code

site/src/rules has plain functions and their claims, state has the page's vars, and views draws
them. Start with rules/timeline.stet, limits.stet and margin.stet, and then crew.stet,
trials.stet and swaps.stet. filling.stet, harmless.stet and agreement.stet have only claims,
rules/proofs has lemmas, and model.tests has the model. state/backup.stet says how a roster outlasts
a crash, and people.tests tries every change to the rows. To check it all:

    stet prove --thorough && stet test --thorough --scripts

It uses Stet's look, panes, dialogs, menus, combobox, toasts, tooltips, shortcuts, uploads, icons,
avatar and undo, and data_table's rules for the cursor and the clipboard. It leaves out data_table's
own grid, which edits the named fields of a record, since the columns here are dates that change as
the page runs, and the chart has to line up with them. The panel's short lists of crew and delays
have no columns to sort or filter, so they're plain lists.
