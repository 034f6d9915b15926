// The current cell, and the block that's selected from it.
import extra/data_table/cells { Block, Cell, Move }
import ../rules/clock { Day, last_day, nearest_day }
import ../rules/roster { Place }
import ./calendar
import ./store

const rows_a_page = 8

// Rows move as people come and go, so the selection is kept by person.
var wanted = Place { person_id: store.roster.people.first()?.id else 0, day: calendar.today }
var anchor: Place? = none

// Who was on the roster when the selection was made, and the line that the cursor was last on.
var ids_then = List<Int>()
var last_line: Size = 0

live ids = store.roster.people.map(person => person.id)

// A cell's line is its person's position, and its column is its day.
live current: Cell? = cell_of(@wanted)
live corner: Cell? = corner_of_block()

pub live place: Place? = @current.map(cell => place_of(cell))
pub live block: Block? = @current.map(cell => Block.between(@corner else cell, cell))
pub live places: List<Place> = if @block is some(block) { places_in(block) } else { [] }

// If another tab takes the cursor's person away, nothing is selected, since the next key would
// change someone whom the planner didn't choose.
task follow_the_rows {
  restart on @ids, @current

  if @current is some(cell) {
    @last_line = cell.line
  } else if not store.was_changed_elsewhere {
    resume()
  }
}

fn resume() {
  if @ids.is_empty() { return }
  point_at(Place { ..@wanted, person_id: @ids[min(@last_line, @ids.size - 1)] })
}

fn cell_of(target: Place) -> Cell? {
  Cell { line: try store.roster.row(target.person_id), column: target.day }
}

// A block ends if someone who wasn't chosen comes into it.
fn corner_of_block() -> Cell? {
  (from, to) = (try cell_of(try @anchor), try @current)
  between = @ids[min(from.line, to.line)..max(from.line, to.line)]
  if between.all(id => @ids_then.has(id)) { from } else { none }
}

pub fn place_of(cell: Cell) -> Place {
  Place { person_id: store.roster.people[cell.line].id, day: Day(cell.column) }
}

fn places_in(block: Block) -> List<Place> {
  var found = List<Place>()
  for line in block.top..=block.bottom {
    for column in block.left..=block.right { found.push(place_of(Cell { line, column })) }
  }

  found
}

// With `extend`, the block stretches to the cell from where it began. This doesn't scroll, since
// that would slide another cell under a pointer that's being pressed.
pub fn point_at(target: Place, extend: Bool = false) {
  @anchor = if extend { (@corner else @current).map(cell => place_of(cell)) } else { none }
  @wanted = target
  @ids_then = @ids
}

pub fn go_to(target: Place, extend: Bool = false) {
  point_at(target, extend: extend)
  calendar.reveal_day(target.day)
  Window.scroll_into_view("cell-{target.person_id}-{target.day}")
}

pub fn step(move: Move, extend: Bool = false) {
  cell = @current else return resume()
  moved =
    cell.after(move, Cell { line: store.roster.people.size - 1, column: last_day }, rows_a_page)

  // The days have no ends worth going to, so Home and End stay among those that are shown.
  column = match move {
    :start | :first => calendar.first_shown
    :end | :last => calendar.last_shown
    else => nearest_day(moved.column)
  }

  go_to(place_of(Cell { ..moved, column }), extend: extend)
}

// The cursor goes along with the days, so that typing never changes a cell that's out of sight.
pub fn turn_page(days: Int) {
  before = calendar.first_shown
  calendar.shift(days)
  @wanted.day += calendar.first_shown - before
  @anchor = none
}

pub fn jump_to(day: Day) {
  calendar.start_around(day)
  @wanted.day = day
  @anchor = none
}
