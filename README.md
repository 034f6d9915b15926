# Rolling Crew Hours

A grid of crew duty times that checks overlapping rolling limits, and shows how a delay today makes
a flight next week unworkable. It runs in the browser with no server, and keeps the roster there.
It's written in Stet, whose pages are experimental, and it has only been tried in Chromium. It
checks the limits that you give it, and isn't an approved rostering system.

## Using it

    stet run --watch    # serves it at http://127.0.0.1:8080, and needs Node 22.15 or later
    stet release        # writes the site to site/dist

The first visit has a sample. Drag **Try a delay** past 0:45, and Amara's flight nine days later
turns red.

- **Type in a cell:** `0600-1430 6:15 RC204` is the report, the release, the flying hours and an
  optional flight. `off` and `leave` are rest, and `;` separates two duties. Blocks can be pasted
  from a spreadsheet, and **Roster** opens and downloads CSV.
- **Read a cell:** `+0:45 14d duty` is the delay that it can absorb, and the limit that's reached
  first, at this duty or a later one. `−0:20` is a breach. `≥` and `≤` mean that blank days hide
  the exact figure.
- **Try a delay** to see the duties that it breaks, and who could take each. It isn't saved unless
  you keep it, or hand over the delayed duty itself.
- **Point at the chart** to slide a window across every row, with each person's total by their name.
- **Limits** sets the longest duty, the rest before a duty, duty and flying in any stretch of 1 to
  366 days, and a long rest. The ones that it starts with are only examples.

## The rules that it keeps

These are proved about the code in site/src/rules, for every call that returns.

- **Totals of duty are exact to the minute.** A window's total is what you'd get by counting its
  minutes one by one, wherever its edges and midnight fall. No two of a person's duties overlap.
- **Flying is never undercounted.** However a duty's flying is spread over its minutes, a window
  is given at least the part that it had.
- **A duty is within a rolling limit just when every window that ends during it is,** sliding by
  the minute. The limits on length and on rest are likewise proved against their plain definitions.
- **No minute of a blank day is ever rest,** however long ago it was. A duty is shown as within its
  limits only if it would be with all of that time spent flying.
- **A colleague is offered a duty, or handed one, only if it and all their later duties are within
  every limit** in that same worst case.
- **The search for a duty's slack is exact.** No delay up to it breaks a limit, or deepens a breach,
  at that duty or a later one. One more minute does so to the limit that it names, unless the duty
  has first met the next one, a blank day or its 24th hour.

These are only tested:

- The figures that are shown for each limit, and telling a certain breach from an unknown. Generated
  rosters are compared with a minute-by-minute model, and checked again with their blanks filled in.
- How a delay lengthens a duty and how much room it has, choosing a cell's slack from the searches
  with and without the blank days, and the list of duties that a delay harms.
- That a day off does count as rest, that a colleague who could take a duty is offered it, and that
  offers go by role.
- Reading cells, limits and CSV, saving, Undo, and all that the page draws. Page tests read back its
  figures, lists, bars and chart, and one uses 60 people over 14 months.

## Where the brief was silent

- **All times are UTC,** so there are no clock changes. Dates run from 2000 to 2099. A duty belongs
  to the day that it reports on, and lasts less than 24 hours.
- **A roster doesn't say when in a duty the flying is done.** So when a window's edge cuts a duty,
  the window gets as much of the flying as could fit. That part of a flying total is an upper bound.
- **A blank day may hide a night duty.** So it's unknown from midnight, or from the release of a duty
  that runs into it, until the next report, or until a day that's marked off or as leave. Marking
  such a day says that nothing unrecorded runs into it. Blank days after someone's last duty just
  aren't planned yet, and don't count against that duty.
- **A delay makes the release later.** On the ground it adds only duty, and in the air flying too.
- **A long rest** has to lie within the days before each release.
- **A colleague** has the same role, and is recorded as off or working on the duty's days. They're
  ruled out by leave, by any later duty that's over a limit or unknown, even one that already was,
  and by a blank day before a later duty. Ratings and whereabouts aren't known, so put what matters
  in the role, as in "Captain A320 LGW".
- **Handing over** leaves a day off behind, unless that would turn unknown hours into rest.

## The code

site/src/rules has plain functions and their claims, state has the page's vars, and views draws
them. Start with rules/timeline.stet, limits.stet and margin.stet. To check it all:

    stet prove --thorough && stet test --thorough --scripts

It uses Stet's look, panes, dialogs, menus, combobox, toasts, tooltips, shortcuts, uploads, icons,
avatar and undo, and data_table's rules for the cursor and the clipboard. It leaves out data_table's
own grid, which edits the named fields of a record, since the columns here are dates that change as
the page runs, and the chart has to line up with them.
