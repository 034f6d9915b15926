// The current cell, and the block that's selected from it.
import extra/data_table/cells { Block, Cell, Move }
import ../rules/clock { Day, last_day, nearest_day }
import ../rules/roster { Place }
import ./calendar
import ./store

const rows_a_page = 8

// A cell's line is its person's position, and its column is its day.
var wanted = Cell { line: 0, column: store.today }
var anchor: Cell? = none

// People can be removed at any time, so the cursor is kept among those who are left.
live current: Cell? = within_rows(@wanted)

pub live place: Place? = @current.map(cell => place_of(cell))

pub live block: Block? =
  @current.map(cell => Block.between(within_rows(@anchor else cell) else cell, cell))

pub live places: List<Place> = if @block is some(block) { places_in(block) } else { [] }

fn within_rows(cell: Cell) -> Cell? {
  count = store.roster.people.size
  if count == 0 { none } else { Cell { ..cell, line: min(cell.line, count - 1) } }
}

pub fn place_of(cell: Cell) -> Place {
  Place { person_id: store.roster.people[cell.line].id, day: Day(cell.column) }
}

fn places_in(block: Block) -> List<Place> {
  var found = List<Place>()
  for line in block.top..=block.bottom {
    for column in block.left..=block.right { found.push(place_of(Cell { line, column })) }
  }

  found
}

// With `extend`, the block stretches to the cell from where it began. This doesn't scroll, since
// that would slide another cell under a pointer that's being pressed.
pub fn point_at(target: Place, extend: Bool = false) {
  line = store.roster.people.find_where(person => person.id == target.person_id) else return
  @anchor = if extend { @anchor else @current } else { none }
  @wanted = Cell { line, column: target.day }
}

pub fn go_to(target: Place, extend: Bool = false) {
  point_at(target, extend: extend)
  calendar.reveal_day(target.day)
  Window.scroll_into_view("cell-{target.person_id}-{target.day}")
}

pub fn step(move: Move, extend: Bool = false) {
  cell = @current else return
  moved =
    cell.after(move, Cell { line: store.roster.people.size - 1, column: last_day }, rows_a_page)

  // The days have no ends worth going to, so Home and End stay among those that are shown.
  column = match move {
    :start | :first => calendar.first_shown
    :end | :last => calendar.last_shown
    else => nearest_day(moved.column)
  }

  go_to(place_of(Cell { ..moved, column }), extend: extend)
}

// The cursor goes along with the days, so that typing never changes a cell that's out of sight.
pub fn turn_page(days: Int) {
  before = calendar.first_shown
  calendar.shift(days)
  @wanted.column += calendar.first_shown - before
  @anchor = none
}

pub fn jump_to(day: Day) {
  calendar.start_around(day)
  @wanted.column = day
  @anchor = none
}
