# Rolling Crew Hours

This page is for an airline's crew planner. She types duties into a grid of people against days, and
it checks them against her limits on rest and on work in any stretch of days. It shows how much
delay each duty can absorb, which later duties a delay would break, and who could take them instead.

It runs in the browser with no server, and keeps the roster there. It checks only the limits that
you give it, and isn't an approved rostering system. It's written in Stet, whose pages are
experimental, and it has only been tried in Chromium.

## Try it

    stet run --watch    # serves it at http://127.0.0.1:8080, and needs Node 22.15 or later
    stet release        # writes the site to site/dist

The first visit shows a sample roster, with Amara Okafor's flight RC204 selected for today.

1. Her cell says `+0:45 14d duty`. So the flight can be 45 minutes late before she passes the limit
   on duty in 14 days.
2. Type `60` in the field beside **Try a delay**, and press Enter. Her RC550, nine days later, turns
   red. The panel lists it under **Being tried**, with "Duty in 14 days: 0:15 over".
3. Just below that, it says "Jonas Lindqvist could absorb +1:05 (length)". Click **Hand over**
   there. Jonas now has RC550, and the bar above the grid says "No duty is put over a limit."
4. The hand-over is saved, but the delay is still only being tried. Click **Keep delay** to save it.

For your own crew, use **Roster** to start empty, or to open or download a CSV file. In a cell, type
the report, the release, the flying hours and an optional flight, as in `0600-1430 6:15 RC204`. Type
`off` or `leave` for rest, and put `;` between two duties. You can paste blocks from a spreadsheet.

**Limits** sets the longest duty, the rest before a duty, the duty and the flying in any stretch of
1 to 366 days, and a long rest. The starting ones are only examples. Point at the chart, or tab to
it and use the arrows, to slide a window across every row and see each person's total.

## The words that it uses

- A **delay** makes a duty's release later. On the ground it adds only duty, and in the air it adds
  flying too. It **harms** a duty if it puts it over a limit, or further over.
- A duty's **room** is the longest delay that fits, whatever the limits. It ends at the person's
  next report, or just before the duty would last 24 hours.
- A duty's **slack** is the longest delay that fits and harms neither it nor a later duty.
- **Unknown time** is time that a blank day may have had work in. It runs from that day's midnight,
  or from the release of a duty that runs into it, until the next day's first report. If that day is
  off or leave, it runs until 23:58 on it, the latest that a night duty could end.
- A **breach** is a limit that's broken even if all the unknown time was rest.

| A cell says | It means |
|-|-|
| `+0:45 14d duty` | This is its slack, and the first limit reached, here or at a later duty. |
| `≥0:45` | Its slack is at least this. The line below has its slack if unknown time is rest. |
| `≤2:30` | It can't be confirmed as within its limits. This is its slack if unknown time is rest. |
| `−0:20` | It's in breach by this much. |

## What is proved

These rules are proved about the code in site/src/rules, whenever it gives an answer. No proof
covers what the page draws, or that it passes that code the right person, duty and limits.

### Hours and limits

- Totals of duty are exact to the minute, wherever a window's edges and midnight fall. No two of a
  person's duties overlap.
- A roster doesn't say when in a duty the flying is done. So a window that cuts a duty gets as much
  of its flying as could fit, which can overstate a total but never understates one. Otherwise, how
  far a duty is over or under a limit is measured exactly.
- A duty is within a rolling limit just when every window that ends during it is, sliding by the
  minute. The limits on length and on rest match their plain definitions too, and a long rest has to
  lie within the days before each release.
- Unknown time is never counted as rest, however long ago it was, and no other time is unknown. A
  limit is called unknown only if rest would save it.
- Whatever you type on the blank days, a duty that's within its limits stays so. A breach stays too,
  unless it's of a rest that has to match the duty before, and you type a new duty before it.
- The list of breaches has every duty in breach that has any hours from today on, and no other. It's
  in order of report, and then of row from the top.

### Slack

These figures allow for anything on the blank days before a person's last duty. Blank days after it
just aren't planned yet, and don't count against any slack or offer, so planning them can lower it.

- No delay up to a `+` or `≥` figure harms that duty or a later one, even one that a blank day
  hides.
- A `+` figure is exact. One more minute harms the duty and the limit that it names, or there's no
  room for it.
- A `≥` figure stops where the room ends, at a blank day, or at a limit that would be broken if all
  the unknown time was flown. But flying in unknown time never stops a ground delay, if every window
  that ends in that time holds the whole duty. It still counts in a later window that cuts the duty.
- A `≤` figure, and the line below a `≥`, are exact if all the unknown time is rest.
- A flight's figure is its crew's deepest breach. Failing that, if anyone's duty can't be confirmed,
  it's `≤` their least slack with unknown time as rest. Otherwise it's their least figure. Ties go
  to a `+`, and then to the higher row. Its `+` or `≥` is safe for the whole crew, and its `+` is
  exact for whoever set it.

### Crews and delays

- A duty's crew is its owner, and everyone with a duty of the same flight name that overlaps it as
  saved. Role and day don't matter. If someone has two such duties, the later counts. An unnamed
  duty has only its owner.
- A delay is for the whole crew, unless you choose just one person. It changes just those duties,
  all by the same minutes, and stops at the least room that any of them has.
- A duty is in one delay at most. A new delay replaces just those that share a duty with it.
- A delay is dropped just when one of its duties changes or goes, it no longer has room, or it's for
  a whole crew and that crew changes. A crew doesn't count as changed if it's as it was when the
  delay was first tried, or as the last hand-over or swap left it.
- The list of harm has just the duties and limits that the delays harm together, compared with the
  saved roster, with the unknown time as work or as rest. It goes from each person's first delayed
  duty on, has the figures after the delays, and is in order of report and then of row.
- That list agrees with the cells. A person's only delay lists nothing of theirs up to their `+` or
  `≥`. If there's room for a minute past a `+`, it then lists the duty that the figure names.

### Hand-overs and swaps

A hand-over gives a duty to a colleague, who is anyone else with the same role. In a swap, the
colleague also gives the owner their only duty that reports on the same day.

- A colleague is offered a duty, or handed it, just when they pass this test. They're recorded as
  off or working on its days, and not on leave. They're known to be free during it, and have no
  blank day between it and a later duty. It and all their later duties are within every limit, even
  if all the unknown time was flown. That has to be so both with all the tried delays, and with none
  but the duty's own.
- A swap is listed, or made, just when each of the two would pass that test for the other's duty
  once their own was gone, and neither duty is in a tried delay. It leaves out a colleague who is in
  the duty's crew, or is already offered it. Its colleague isn't also listed as ruled out.
- The figure by a colleague's name is what the duty's cell would show, counting their tried delays.
  An offer or a swap names their first blank day in the week after the duty. Those with no such day
  come first, and then those with the most slack.
- A hand-over moves just that duty, and leaves a day off behind if the day has no other. It saves
  that duty's delay for everyone in it, and no other delay.
- A swap trades just those two duties, with their times, flying and names. It saves no delay, and
  drops none.
- Neither turns unknown time into rest, or changes another delay's people, minutes or kind, even if
  it brings someone into that flight's crew.
- Whoever gets a duty is within their limits from that duty on, whether the remaining delays are all
  kept or all discarded. Removing just some of them isn't covered.

### Cells and people

- Typing, filling or pasting changes nobody's row but those whose cells it's for, and is refused if
  one of those people has gone.
- Someone who's added never gets the id of anyone who's on the roster.

## What is only tested

A minute-by-minute model is compared with each limit's two figures, and with slack, harm and offers.
Its rows have history that stops inside a window, blank days, hidden night duties, leave, two duties
in a day, and windows of up to 28 days. It also checks crews, flights' figures, hand-overs and swaps
on rosters of four with up to four delays. Page tests read back the figures, lists, bars and chart,
and one uses 60 people over 14 months. They emulate touch and turning a phone.

### Figures and lists

- A figure is marked `+` and not `≥` when no blank day is near. A delay past a `≤` figure breaks the
  limit however the blank days are filled. A cell names its deepest breach.
- The bar above the grid counts the unknown duties, and opens the list of breaches. That list is
  made in two parts, for the people who are delayed and for the rest, and each person is in one.
- The chart's line is right between its points, whose totals are proved.
- Flights' names are compared without their capitals and spaces.
- Selecting a duty marks its crew, and the panel gives the flight's figure and who set it. That and
  the crew's figures under it count all the delays but the flight's own, which is any that has one
  of its crew's duties. Cells keep each person's own figure.
- The colleagues who are ruled out are just those with no offer and no swap, each with the reason
  that they can't take the duty outright. "Nobody can take it" means no offer and no swap.
- Swaps come after a duty's offers, with the colleague's flight and times. A harmed duty shows three
  of each, with a button for the rest, and the selected duty shows them all.
- Delays are listed under the duty that each was first tried on, by its report, and then by the
  highest row that reports then. No list depends on how people came onto the roster.

### Trying and saving changes

- Cells, totals, the chart and the count of breaches show all the delays together. The panel lists
  them and their harm whatever is selected, even if nothing is.
- You can adjust a delay from any of its duties. It keeps the people that it was first tried for,
  and the panel names them if they aren't that duty's crew. Choosing just one person lasts for one
  duty, and the next that you select starts with its crew.
- A delay is ground or air as the switch stood when it was last set. Switching changes the selected
  duty's delay, and no other.
- Typed minutes go to the duty that they were typed for, even if you then click another cell.
- **Keep** saves all the delays as one step for Undo, and **Discard** drops them all.
- A hand-over or a swap is saved at once, as one step for Undo, and the other delays stay tried. If
  it would no longer be listed, or a duty has changed, nothing is saved and the page says so.
- When an edit, an Undo or another tab drops a delay, a notice stays until it's dismissed. Opening a
  file or starting again drops every delay, in every tab.

### Typing and selecting

- Times are UTC, so there are no clock changes, and dates run from 2000 to 2099. A duty belongs to
  the day that it reports on, and lasts less than 24 hours. An edit changes just the chosen days.
- A flight's name is refused if it reads as more times or minutes, as `1400Z-2300Z` and `1204-1205`
  do, so write `1204/1205`. So is one that has hours and minutes in it, such as `2:45` or `2h45`,
  so add the flying up instead. If such a name was saved before, it still loads, but a CSV file that
  has it is refused.
- Columns at the end of a CSV file are ignored if they're wholly empty.
- A click or a double click goes to the cell that it began on, even if it ends some typing and so
  moves the rows. Shift selects a block, and so does moving over four pixels with the button held.
- Typing that isn't saved yet waits while you're in another window, or as this one changes size, and
  the browser asks before a reload would lose it. A reload drops a tried delay without asking.
- A tried delay, typing that waits, an open Edit person and the selection all stay with their person
  as other rows come and go, in any tab. If that row goes, the first three are dropped with a
  notice. So are typed minutes, if their duty changes.
- Everyone who's added, or is in an opened file, is a new person, even with the same name as before.
  That their id was never used before rests on its being 48 random bits.
- If another tab takes the selected person away, nothing is selected until you click a cell or press
  an arrow. If this tab does, the cursor goes to whoever then has that row. A block shrinks to one
  cell if someone who wasn't in it comes between its rows.

### Tabs and crashes

- Two tabs share one roster, and each saves only what was changed in it. If both change the same
  cell, the later wins. If both change the same limit, both versions apply until one is removed.
- Changes that couldn't be saved stay on the screen, and are saved with the first that can be. If
  another tab saves first, they're dropped with a notice, and this tab goes on from its roster. A
  script tries that in Chromium, with 200 people over two years and with local storage full.
- A change outlasts a crash once it has been on the screen for five seconds, or else the page says
  that it couldn't be saved. So does one in a tab with an older version of the page, so long as a
  newer one is open. Scripts kill Chromium to try it, with 200 people over 14 months and with local
  storage full to the last character. A power cut hasn't been tried.

Four more things are checked as the page runs, and a failure stops that one action or view. A duty
is on its own row's timeline. A delay that has room, or a duty that's given away, leaves no clash. A
delay that wasn't dropped fits its whole crew. An offered or swapped duty has a slack.

## What to watch out for

- History has to go back a day further than the longest window, since a blank day may hide a night
  duty.
- A blank day may also hide a duty that's right at its limit. So the duty before it often shows
  `≥0:00` until the day is marked, and may then show much more. Filling in a day can also move a
  breach of rest to the new duty, or let a duty show more than its `≤` once a later long rest is
  broken anyway.
- Hours in a flight's name aren't counted if they're written as `4h`, `2.5` or `1400 to 2200`. Nor
  is a bare number, as in `Sim 2`, or `6H 45`, which could be an airline's code and a flight.
- A row that's pasted into an open editor can become a flight's name.
- A name with a sign straight after a comma gains an apostrophe in a download, so `RC1,+RC2` is
  opened again as `RC1,'+RC2`. With a space after the comma, it's kept as it is.
- Two rows with the same name are two people, whose hours aren't added together. So keep all of a
  person's duties on one row, or a breach may not show.
- Ratings and whereabouts aren't known, so put what matters in the role, as in "Captain A320 LGW".
- A later duty that's over a limit or can't be confirmed rules a colleague out, even if it already
  was. If it's the owner's, it rules out every swap.
- Two duties of one flight can have different crews, if a third overlaps only one of them.
- Escape in the delay field discards the tried delays, and keeps what's being typed.
- Undo doesn't take back a tried delay, or say what it changed.
- A delay that harms about 200 duties, as it can under a 365-day limit, takes 5 to 11 seconds a step
  with 60 people.
- A tab that still has an older version of the page numbers a file's rows from 1, and so can mix up
  the people of a roster that was made with such a page. Reload it first.
- The backup needs 25 characters of local storage to tell whether it's newer than the roster. If the
  roster leaves fewer, the backup is trusted, and so wins over a change that an older page made with
  no newer one open.

## The code

In site/src, rules has plain functions and their claims, state has the page's vars, and views draws
them. In rules, start with timeline.stet, limits.stet and margin.stet, and go on to crew.stet,
trials.stet and moves.stet. filling.stet, harmless.stet and agreement.stet have only claims, the
lemmas are in rules/proofs, and the model is model.tests. In state, start with store.stet.

A file's tests are beside it. Those that cross files are at the top of site/src, and the scripts
that drive a real Chromium are in test. This checks it all:

    stet prove --thorough && stet test --thorough --scripts

It uses Stet's look, panes, dialogs, menus, combobox, toasts, tooltips, shortcuts, uploads, icons,
avatar and undo, and data_table's rules for the cursor and the clipboard. It leaves out data_table's
own grid, which edits the named fields of a record, since the columns here are dates that change as
the page runs, and the chart has to line up with them. The panel's short lists of crew and delays
have no columns to sort or filter, so they're plain lists.
