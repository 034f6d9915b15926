// Puts back what a crash took from local storage, as the page opens.
import json
import ../rules/roster { Roster }
import ./backup
import ./store

// The roster isn't shown until anything that a crash took is back, since a change to it would then
// replace the backup. It's `unchecked` if the backup can't be read.
pub type Stage = opening | unchecked | open

pub var stage = Stage.opening

task recover {
  lost = await backup.lost_text() catch _ {
    @stage = :unchecked
    return
  }

  if lost is some(text) {
    store.save(json.try_decode<Roster>(text) else {
      @stage = :unchecked
      return
    })
  } else if not store.is_sample {
    backup.renew_if_behind()
  }

  @stage = :open
}

task stop_waiting {
  run while @stage is :opening

  await sleep(5s)
  @stage = :unchecked
}
