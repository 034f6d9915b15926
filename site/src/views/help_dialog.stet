// How to type in the grid, how to read it, and its keys.
import widgets/dialog
import widgets/shortcuts
import ../state/commands

pub view HelpDialog(on.close) {
  <dialog.Dialog class="help" aria-labelledby="help-title" on.close={on.close()}>
    <header>
      <h2 id="help-title">"How it works"</h2>
      <button class="ghost" on.click={on.close()}>"Close"</button>
    </header>
    <div class="columns">
      <section><TypingHelp/><ReadingHelp/><CountingHelp/></section>
      <section>
        <CrewHelp/>
        <h3>"Keys"</h3>
        <shortcuts.Sheet commands={commands.listed}/>
        <p>
          "The arrows, Delete, copy and paste work as in a spreadsheet. Type or press Enter to edit, and Tab goes on to the next day. Hold Shift or drag to select a block, and then O or L marks all of it as off or as leave."
        </p>
        <p>
          "On the chart, Left and Right slide the window by 15 minutes, Up and Down by an hour, and Page Up and Page Down by a day."
        </p>
      </section>
    </div>
  </dialog.Dialog>
}

view TypingHelp() {
  <h3>"Typing in a cell"</h3>
  <dl class="terms">
    <dt><code>"0600-1430 6:15 RC204"</code></dt>
    <dd>
      "Report, release, flying hours, and a flight if you like. A release that's earlier than the report is on the next day. Put a semicolon between two duties."
    </dd>
    <dt><code>"off"</code>" or "<code>"leave"</code></dt>
    <dd>"Both are rest. Someone on leave is never offered a duty."</dd>
    <dt>"Nothing"</dt>
    <dd>
      "A blank day is unknown, and is never counted as rest. Nor is the next day up to its first report, since a night duty may end on it."
    </dd>
  </dl>
}

view ReadingHelp() {
  <h3>"Reading a cell"</h3>
  <dl class="terms">
    <dt>"+0:45 14d duty"</dt>
    <dd>
      "It can be released 45 minutes late. One more would break the limit on duty in 14 days, here or at a later duty."
    </dd>
    <dt>"−0:20 rest"</dt>
    <dd>"It breaks that limit by 20 minutes."</dd>
    <dt>"≥0:45"</dt>
    <dd>"It can absorb at least this much. A blank day hides whether there's more."</dd>
    <dt>"3:00 if rest"</dt>
    <dd>"Under a ≥, this is what it could absorb if the blank days were all rest."</dd>
    <dt>"≤2:30 unknown"</dt>
    <dd>
      "Blank days could put it over a limit already. This is what it could absorb if they were all rest."
    </dd>
  </dl>
}

view CountingHelp() {
  <h3>"What's counted"</h3>
  <p>
    "A roster doesn't say when in a duty the flying is done. So a window that cuts a duty gets as much of its flying as could fit. That can overstate a total, but never understate one."
  </p>
  <p>
    "All times are on one clock, UTC. The page checks only the limits that you give it, and isn't an approved rostering system."
  </p>
}

view CrewHelp() {
  <h3>"Crews and delays"</h3>
  <dl class="terms">
    <dt>"A duty's crew"</dt>
    <dd>
      "Its owner, and everyone with an overlapping duty of the same flight name, ignoring capitals and spaces. They're outlined when you select it. The flight's figure is the worst of theirs, before its own delay."
    </dd>
    <dt>"Trying delays"</dt>
    <dd>
      "A delay moves the whole crew's release, unless you choose just one person. Try as many flights as you like. Each is ground or air, as the switch stood when you last set it. Keep saves them all, and Discard drops them all."
    </dd>
    <dt>"Handing over"</dt>
    <dd>
      "A colleague is offered a duty only if they could take it both with their tried delays and without them. It's saved at once, and so is that duty's own delay, for everyone in it."
    </dd>
    <dt>"Swapping"</dt>
    <dd>
      "A colleague takes the duty, and gives its owner their only duty of that day. It's listed if each would be offered the other's duty without their own, unless the colleague is already offered it or is in its crew. A duty that's in a tried delay can't be swapped. Swap saves it at once, and your delays are still being tried."
    </dd>
  </dl>
}
