# Reviews

## 9 January 2027, at c23e1c0

I tried the built page in Chromium, with real presses and keys. On 90 random rosters, 1,260 steps of
delays, hand-overs, swaps, Keep and Undo all agreed with a separate minute-by-minute model: each
cell's mark, the `−` figures, the selected row's `+` figures, who is harmed, offered, a swap or ruled
out, and what's saved. I also tried odd minutes and names, a CSV round trip, two tabs, a stale swap
and narrow windows. With a 365-day limit, and 200 people over 14 months or 60 over two years, no
action took over 5 s. I didn't try a crash, a touch screen or another browser.

Every case below starts from the usual roster of the ticket on swaps, with the starting limits and
no delay, in a window of 1440 by 900. Everyone is off from day −30 to day 14, except:

| Name | Role | Day 0 | Day 1 |
|-|-|-|-|
| Ann | Captain | `0800-1800 6 RC1` | off |
| Ben | First officer | `0800-1800 6 RC1` | `0700-1500 5 RC7` |
| Flo | First officer | off | `1400-2200 4 RC8` |
| Gus | First officer | `1200-2200 6 RC2` | `1300-2100 5 RC9` |
| Hal | Captain | off | `1400-2200 4 RC8` |

### Bugs, worst first

**1. A click that ends an edit can select someone else's cell too, and typing then erases their
duty.**

- **Input:** Type `0600-0900 2; 2100-2300 1` in Ann's day 3. Without pressing Enter, click the middle
  of Flo's day 1, holding the mouse still. Type `off`.
- **Right answer:** Only Flo's day 1 changes, since that's the one cell that was clicked. A click
  selects just that cell if Enter is pressed first.
- **What it did:** The click selected Flo's day 1 and Ben's, with the cursor on Ben's. Both were
  saved as off, so Ben's RC7 was gone. Delete blanks both. Typing `0900-1700 5 RC3` instead replaces
  Ben's RC7, and leaves Flo's day as it was. The panel says "2 cells selected", but nothing warns,
  and only Undo brings RC7 back.
- **Also seen** when two duties are replaced by `off`, which selected Gus's cell with Flo's. One
  duty is enough if the click is near the top of Flo's cell: leave Ann blank after day 0, and type
  `0900-1700 5` in her day 4. And at 700 wide, after typing 90 in Ann's delay field, a double click
  on the times in Flo's day 1 opens the editor on Ben's.

**2. Typing that waits in one tab is saved on another person, if a second tab opens a file.**

- **Input:** Type `leave` in Flo's day 1, without pressing Enter. In a second tab, download the CSV,
  delete Ann's row from it and open it. Go back to the first tab, and click any other cell.
- **Right answer:** The leave goes to Flo, or is dropped with a notice as a tried delay is. README.md
  says that typing waits, and that each tab saves only what was changed in it.
- **What it did:** The editor had moved to Gus's row. His RC9 was replaced by leave and Flo kept
  RC8, with no notice.

**3. A flight's name with a sign straight after a comma doesn't survive a download.** This is minor.

- **Input:** Type `2200-0600 5 RC1,+RC2` in a cell, download the CSV and open it again.
- **Right answer:** The name is `RC1,+RC2`, since the file has the days "as they're typed".
- **What it did:** It saved `RC1,'+RC2`, and `RC1,''+RC2` after a second trip. A minus does the same.
  With a space after the comma, the name is kept.

### For the owner to decide

README.md or "How it works" gives each of these, but they could hurt a planner.

1. **The owner's unrelated trouble hides a swap that would help.** Give Ben `0600-1930 6 RC5` on day
   12, which is already too long, and try 90 minutes on RC1. RC7 says "Nobody can take it", and "Flo
   Already on duty". The ticket's rule lists Flo, and the swap would clear tomorrow's breach and add
   none. It's the same if Ben has a blank day 11 before a duty on day 13, or history only from day
   −3. Nothing says that Ben is the reason, so the planner retypes both cells, as she did before the
   ticket. Should such a swap be listed, or should the page say why it isn't?
2. **A second sector that's written in another way is taken as a name, and its hours aren't
   counted.** `0600-1400 3 RC1 4h RC2` and `0600-1400 3 RC1 2.5 RC2` count 3:00 of flying.
   `0600-1000 3 RC1 1400 to 2200 6 RC2` is one duty that ends at 1000, and shows `+9:00`. README.md
   names only whole hours. Should the others be refused?
3. **A last duty shows `+` though the days after it are blank.** `1500-2300 5` with nothing after it
   shows `+5:00`, and turns to `≥0:00` once a duty is typed two days later. An offer says that the
   week isn't planned, but a cell doesn't. Should it?
4. **Escape in the delay field discards every delay but the one being typed.** Try 90 minutes on RC1,
   type 20 for Gus's RC2 and press Escape. RC1's delay goes, with no Undo, and the 20 stays and is
   tried at the next click. In a cell's editor, Escape drops only the typing. Should it here too?
