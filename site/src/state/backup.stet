// Guards the saved roster against a crash.
//
// Local storage has the roster, since every tab can read and write it at once. But a browser may
// take minutes to put that on disk, so each version is also copied to a file, which gets there in a
// moment. A copy is named by a rising stamp, and the latest stamp is kept beside the roster. A
// crash takes those two back together, so a copy with a later stamp has what was lost.
import browser

pub const roster_key = "roster"
const stamp_key = "roster.stamp"

// Each copy has its own name, so a slow tab can't write an old one over a new one.
const folder = "roster/"

pub data Unreadable {}
data Copied { stamp: Int, file: File }

// The latest stamps whose copies are on disk, and that should have been by now.
var kept = 0
var due = 0

pub live has_failed = @due > @kept

// A roster can leave no room for its stamp. The newest copy is then trusted over it, so the page
// mustn't close until that's up to date.
var unstamped = 0

pub live must_stay_open = @unstamped > @kept

fn saved_stamp() -> Int { Storage.get(:local, stamp_key)?.to_int() else 0 }

// Lets a roster that only just fits have the stamp's room.
pub fn lend_room(save: fn()) {
  stamp = Storage.get(:local, stamp_key) else return
  _ = Storage.set(:local, stamp_key, none)
  save()
  _ = Storage.set(:local, stamp_key, stamp)
}

fn stamp_of(key: Str) -> Int? { (try key.strip_prefix(folder)).to_int() }

fn newest_copy() -> Copied? fails Unreadable {
  files = await Storage.files(folder) else fail Unreadable {}
  copies = files.filter_map(((key, file)) => Copied { stamp: try stamp_of(key), file })
  newest = try copies.max_by(it => it.stamp)
  @kept = max(@kept, newest.stamp)
  newest
}

// The roster's text, if a crash has taken it out of local storage.
pub fn lost_text() -> Text? fails Unreadable {
  newest = try await newest_copy()
  if newest.stamp <= saved_stamp() { return none }
  text = await Files.read_text(newest.file)

  // Another tab may have put it back meanwhile, and gone on to change it.
  if newest.stamp <= saved_stamp() { return none }
  text else fail Unreadable {}
}

// Copies what local storage has now.
pub action renew() {
  overlap if running

  text = Storage.get(:local, roster_key) else return
  stamp = max(max(saved_stamp(), max(@kept, @unstamped)) + 1, Clock.now().ms())
  if not Storage.set(:local, stamp_key, "{stamp}") { @unstamped = stamp }
  expect_soon(stamp)
  if not await Storage.set_file("{folder}{stamp}", File([text], "roster.json")) {
    @due = max(@due, stamp)
    return
  }

  @kept = max(@kept, stamp)
  for (key, _) in await Storage.files(folder) else [] {
    if stamp_of(key) is some(older) and older < stamp { _ = await Storage.set_file(key, none) }
  }
}

// A change has five seconds to be safe, so the planner hears of a slow disk before then.
action expect_soon(stamp: Int) {
  overlap if running

  await sleep(4s)
  @due = max(@due, stamp)
}

// Another tab has a second to make its own copy. It won't if it closes, or has an older page.
pub action renew_if_behind() {
  queue if running

  await sleep(1s)
  if (await newest_copy() catch _ { none }) is some(newest) {
    text = await Files.read_text(newest.file)
    if text == Storage.get(:local, roster_key) { return }
  }

  renew()
}
