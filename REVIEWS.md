# Reviews

## 9 January 2027, at c23e1c0

I tried the built page in Chromium, with real presses and keys. On 90 random rosters, 1,260 steps of
delays, hand-overs, swaps, Keep and Undo all agreed with a separate minute-by-minute model: each
cell's mark, the `−` figures, the selected row's `+` figures, who is harmed, offered, a swap or ruled
out, and what's saved. I also tried odd minutes and names, a CSV round trip, two tabs, a stale swap
and narrow windows. With a 365-day limit, and 200 people over 14 months or 60 over two years, no
action took over 5 s. I didn't try a crash, a touch screen or another browser.

Every case below starts from the usual roster of the ticket on swaps, with the starting limits and
no delay, in a window of 1440 by 900. Everyone is off from day −30 to day 14, except:

| Name | Role | Day 0 | Day 1 |
|-|-|-|-|
| Ann | Captain | `0800-1800 6 RC1` | off |
| Ben | First officer | `0800-1800 6 RC1` | `0700-1500 5 RC7` |
| Flo | First officer | off | `1400-2200 4 RC8` |
| Gus | First officer | `1200-2200 6 RC2` | `1300-2100 5 RC9` |
| Hal | Captain | off | `1400-2200 4 RC8` |

### Bugs, worst first

**1. A click that ends an edit can select someone else's cell too, and typing then erases their
duty.**

- **Input:** Type `0600-0900 2; 2100-2300 1` in Ann's day 3. Without pressing Enter, click the middle
  of Flo's day 1, holding the mouse still. Type `off`.
- **Right answer:** Only Flo's day 1 changes, since that's the one cell that was clicked. A click
  selects just that cell if Enter is pressed first.
- **What it did:** The click selected Flo's day 1 and Ben's, with the cursor on Ben's. Both were
  saved as off, so Ben's RC7 was gone. Delete blanks both. Typing `0900-1700 5 RC3` instead replaces
  Ben's RC7, and leaves Flo's day as it was. The panel says "2 cells selected", but nothing warns,
  and only Undo brings RC7 back.
- **Also seen** when two duties are replaced by `off`, which selected Gus's cell with Flo's. One
  duty is enough if the click is near the top of Flo's cell: leave Ann blank after day 0, and type
  `0900-1700 5` in her day 4. And at 700 wide, after typing 90 in Ann's delay field, a double click
  on the times in Flo's day 1 opens the editor on Ben's.

**2. Typing that waits in one tab is saved on another person, if a second tab opens a file.**

- **Input:** Type `leave` in Flo's day 1, without pressing Enter. In a second tab, download the CSV,
  delete Ann's row from it and open it. Go back to the first tab, and click any other cell.
- **Right answer:** The leave goes to Flo, or is dropped with a notice as a tried delay is. README.md
  says that typing waits, and that each tab saves only what was changed in it.
- **What it did:** The editor had moved to Gus's row. His RC9 was replaced by leave and Flo kept
  RC8, with no notice.

**3. A flight's name with a sign straight after a comma doesn't survive a download.** This is minor.

- **Input:** Type `2200-0600 5 RC1,+RC2` in a cell, download the CSV and open it again.
- **Right answer:** The name is `RC1,+RC2`, since the file has the days "as they're typed".
- **What it did:** It saved `RC1,'+RC2`, and `RC1,''+RC2` after a second trip. A minus does the same.
  With a space after the comma, the name is kept.

### For the owner to decide

README.md or "How it works" gives each of these, but they could hurt a planner.

1. **The owner's unrelated trouble hides a swap that would help.** Give Ben `0600-1930 6 RC5` on day
   12, which is already too long, and try 90 minutes on RC1. RC7 says "Nobody can take it", and "Flo
   Already on duty". The ticket's rule lists Flo, and the swap would clear tomorrow's breach and add
   none. It's the same if Ben has a blank day 11 before a duty on day 13, or history only from day
   −3. Nothing says that Ben is the reason, so the planner retypes both cells, as she did before the
   ticket. Should such a swap be listed, or should the page say why it isn't?
2. **A second sector that's written in another way is taken as a name, and its hours aren't
   counted.** `0600-1400 3 RC1 4h RC2` and `0600-1400 3 RC1 2.5 RC2` count 3:00 of flying.
   `0600-1000 3 RC1 1400 to 2200 6 RC2` is one duty that ends at 1000, and shows `+9:00`. README.md
   names only whole hours. Should the others be refused?
3. **A last duty shows `+` though the days after it are blank.** `1500-2300 5` with nothing after it
   shows `+5:00`, and turns to `≥0:00` once a duty is typed two days later. An offer says that the
   week isn't planned, but a cell doesn't. Should it?
4. **Escape in the delay field discards every delay but the one being typed.** Try 90 minutes on RC1,
   type 20 for Gus's RC2 and press Escape. RC1's delay goes, with no Undo, and the 20 stays and is
   tried at the next click. In a cell's editor, Escape drops only the typing. Should it here too?

## 9 January 2027, second review, at d793b92

The code is as it was for the review above, so I looked where that one didn't. In Chromium I tried
touch and turning the screen (both emulated), full storage, crashes after a swap, Keep, Undo and
Start empty, Undo of an opened file, dialogs while another tab changes the roster, copy and paste of
blank and quoted cells, odd CSV files, the first and last dates, and months of planned duties. About
1,600 random clicks and keys showed no error. Nothing was lost in a crash. I read the rules and
found nothing wrong, but didn't compare them with a model again. I didn't try another browser.

The cases start from the same roster, limits and window as above, except as stated.

### Bugs, worst first

**1. After a tap on a cell, just moving the mouse selects other cells, and typing erases their
duties.** This needs a touch screen and a mouse or trackpad, as many laptops have.

- **Input:** Tap Ben's day 1 with a finger. Move the mouse over Flo's day 1 to Gus's, with no button
  held. Type `off`.
- **Right answer:** Only Ben's day 1 changes, since no other cell was pressed. "How it works" says
  that a block is selected by Shift or by dragging.
- **What it did:** All three cells were selected and saved as off, so RC8 and RC9 went with RC7.
  Typing `0900-1700 5 RC3` instead replaced Gus's RC9, and left Ben's day as it was. There's no
  warning, and only Undo brings them back. Unlike the first bug above, it needs no open editor.

**2. A delay, a new name or Remove lands on another person when the rows come from a different
file.** The second bug above is of this kind, but the first case here needs only one tab.

- **Input:** Download the CSV, exchange Ann's and Ben's rows in it, and open it. Select Ben's RC1,
  choose "Just Ben" and try 90 minutes. Press Undo, and then Keep delay.
- **Right answer:** The delay stays Ben's, or is dropped with a notice. README.md says that it's
  dropped "if an edit, an Undo or another tab changes who is in it".
- **What it did:** It became Ann's, with no notice, and "1 duty breaks a limit" turned to "No duty is
  put over a limit". Keep saved Ann's release as 1930 and Ben's as 1800, so his short rest before
  RC7 isn't shown. The same happens if the delay is tried first and a second tab opens the file,
  though README.md says that opening a file drops every delay.
- **Also seen** in Edit person. Open it for Flo, and in a second tab open the CSV without Ann's row.
  The dialog still says Flo, but Remove removes Gus, and says so afterward. Changing the name to
  `Flo Lee` renames Gus instead, with no notice.

**3. A tab whose save has failed erases what another tab then saves.**

- **Input:** Open two tabs. In the first, open a CSV that's too large to save, such as 200 people
  over two years, and see that it "couldn't be saved". In the second, which still has the usual
  roster, type `leave` in Gus's day 1. That's saved. Go back to the first, and press Undo.
- **Right answer:** Gus keeps his leave, or the page says that it's lost. README.md says that each
  tab "saves only what was changed in it".
- **What it did:** Gus was back on RC9, in storage and in the second tab, where Undo was disabled.
  The first tab's warning went, and neither tab had one.
- **Also seen** without Undo. With local storage filled to the last character, add a duty in the
  first tab, which fails. Mark Gus's day 1 off in the second, and then Hal's in the first. Both of
  the first tab's changes are saved, and Gus has RC9 again.

**4. Turning a phone, or resizing the window past 760 wide, loses what's being typed in a cell.**

- **Input:** Type `0900-1700 5 RC3` in Ben's day 1. Narrow the window to 720, or turn a phone from
  390 by 844 to 844 by 390. Press Enter.
- **Right answer:** The duty is saved, as it is if the window is only narrowed to 900. README.md
  says that typing which isn't saved yet waits.
- **What it did:** The editor stayed open with the text, but Enter put `0700-1500 5:00 RC7` back in
  it. Backspace instead blanked Ben's saved RC7, behind an editor that still showed the typing.
  Clicking another cell doesn't save the typing, and editing that cell drops it. None gave a notice.

### For the owner to decide

1. **Two rows with the same name and role are two people, with no warning.** Open a CSV in which
   one row for Ben has `0800-1800 6 RC1` on day 0, and another has `0100-0900 5 RC7` on day 1, with
   every other day off. He has 7:00 of rest, but the cells show `+3:00` and `+5:00`, and the page
   says "No known breach". Should opening such a file warn of the repeated name?
2. **A delay that breaks a yearly limit is slow when months are planned.** Take 60 people in two
   roles, who work four days a week, with a year of history and 180 days planned. Two of them share
   a flight and are right at a 365-day flying limit, and the rest have room. An air delay on it
   harms 208 duties, and each change to it froze the page for 11 s. Six presses of `+` took 63 s.
   With 60 days planned, a change took under 2 s, or 5 s for 200 people. Is that fast enough?
3. **Undo doesn't show what it undid.** Type `leave` in Flo's day 10, show an earlier week, try a
   delay, and press Ctrl+Z to take the delay back. The delay stays, and Flo's leave is removed out of
   sight, with no notice. Should Undo go to the cell, or say what it changed?
4. **A row that's pasted into an open editor becomes a flight's name.** Pasting the three cells
   `0600-1400 5 RC1`, `off` and `leave` there saves one duty named `RC1 off leave`, and the next two
   days don't change. Should it be spread over the days, or refused?
