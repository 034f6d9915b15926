// The grid with its chart, and what's shown in its place when there's nobody on the roster.
import icons { Icon }
import ../state/dialogs
import ./chart { Chart }
import ./grid { Grid }

pub view Board() {
  <div class="board"><div class="sheet"><Grid/><Chart/></div></div>
}

pub view Welcome() {
  <div class="empty welcome">
    <Icon name={icons.users}/>
    <h2>"Nobody is on this roster yet"</h2>
    <p>
      "Add your crew, and then type or paste their duties. Go back a day further than your longest limit does, since a blank day is never counted as rest."
    </p>
    <button class="primary" on.click={dialogs.open(:new_person)}>"Add the first person"</button>
  </div>
}
