// The current person's rolling total, drawn under the days that it belongs to.
import ../rules/clock { hours_text, minutes_a_day, moment_text }
import ../rules/curve { Point, Rolling }
import ../rules/limits { days_up_to }
import ../rules/roster { Person }
import ../rules/timeline { Timeline }
import ../state/calendar
import ../state/selection
import ../state/sliding
import ../state/store
import ./wording

pub view Chart() {
  rolling = sliding.limit else return
  person = selection.person else return

  <WindowBand rolling={rolling}/>
  <section class="chart" aria-label="Rolling total">
    <Readout rolling={rolling} name={person.name}/>
    <Plot rolling={rolling} person={person}/>
  </section>
}

// Shades the window over every row of the grid.
view WindowBand(rolling: Rolling) {
  live window = days_up_to(sliding.end, rolling.days)

  <div class="band-track" aria-hidden="true">
    <div
      class="band"
      style.left="{percent(calendar.share_across(@window.from))}%"
      style.right="{percent(1.0 - calendar.share_across(@window.to))}%"
    ></div>
  </div>
}

view Readout(rolling: Rolling, name: Str) {
  live point = rolling.point(selection.line, sliding.end)
  live position = if sliding.choice is some(choice) {
    sliding.choices.find(choice) else -1
  } else {
    -1
  }

  <div class="readout">
    <select
      aria-label="Window to slide"
      value={@position}
      on.change={sliding.choose(sliding.choices.get(value))}
    >
      <option value="-1">"Tightest limit"</option>
      for number, choice in sliding.choices key number {
        <option value={number}>{wording.rolling_name(choice)}</option>
      }
    </select>
    <b class="whose">{name}</b>
    <p class="total is-{wording.point_tone(@point, rolling).name}">
      <strong>{hours_text(@point.known)}</strong>" of {hours_text(rolling.most)}"
    </p>
    if @point.possible > @point.known {
      <p class="doubt">"and {hours_text(@point.possible - @point.known)} unknown"</p>
    }
    <p class="until">"{wording.rolling_name(rolling)} to {moment_text(sliding.end)}"</p>
  </div>
}

// The totals at the plot's bottom and top. It needn't start at 0, since the limit is what matters,
// but it starts at a whole hour.
data Scale { low: Int, high: Int }

fn scale_for(points: [Point], most: Int) -> Scale {
  totals = points.map(point => Int(point.known)) + [most]
  (least, highest) = (totals.min() else 0, totals.max() else 0)
  padding = max(60, (highest - least) / 5)
  Scale { low: max(0, least - padding) / 60 * 60, high: highest + padding }
}

fn Scale.share_down(self, total: Int) -> F64 { F64(@high - total) / F64(@high - @low) }

fn percent(share: F64) -> F64 { share * 100.0 }

view Plot(rolling: Rolling, person: Person) {
  live points = rolling.corners(selection.line, calendar.stretch)
  live planned = if store.roster.person(person.id) is some(saved) and saved != person {
    rolling.corners(saved.schedule.timeline(), calendar.stretch)
  } else {
    []
  }

  live scale = scale_for(@points + @planned, rolling.most)
  live known = outline(@points, @scale, point => point.known)

  <div
    class="plot"
    role="slider"
    tabindex="0"
    aria-label="End of the window. {person.name}: {wording.rolling_name(rolling)}"
    aria-valuemin={calendar.stretch.from}
    aria-valuemax={calendar.stretch.to}
    aria-valuenow={sliding.end}
    aria-valuetext={moment_text(sliding.end)}
    on.keydown={slide(event)}
    on.blur={sliding.point_at(none)}
    on.pointermove={sliding.point_at(event.x / max(1.0, event.width))}
    on.pointerleave={sliding.point_at(none)}
  >
    <svg viewBox="0 0 100 100" preserveAspectRatio="none">
      <polygon
        class="possible"
        points="{@known} {outline(@points.reversed(), @scale, point => point.possible)}"
      />
      <polygon class="area" points="0,100 {@known} 100,100"/>
      <polyline class="planned" points={outline(@planned, @scale, point => point.known)}/>
      <polyline class="known" points={@known}/>
    </svg>
    <div class="ceiling" style.top="{percent(@scale.share_down(rolling.most))}%">
      <span>"Limit {hours_text(rolling.most)}"</span>
    </div>
    <small class="floor">{hours_text(@scale.low)}</small>
    <Peaks rolling={rolling} line={selection.line} scale={@scale}/>
    <i class="needle" style.left="{percent(calendar.share_across(sliding.end))}%"></i>
  </div>
}

fn slide(key: KeyEvent) {
  if key.alt or key.ctrl or key.meta { return }
  sliding.move_to(match key.key {
    "ArrowLeft" => sliding.end - 15
    "ArrowRight" => sliding.end + 15
    "ArrowDown" => sliding.end - 60
    "ArrowUp" => sliding.end + 60
    "PageDown" => sliding.end - minutes_a_day
    "PageUp" => sliding.end + minutes_a_day
    "Home" => calendar.stretch.from
    "End" => calendar.stretch.to
    else => return
  })

  key.prevent_default()
}

fn outline(points: [Point], scale: Scale, total: fn(Point) -> Int) -> Text {
  points
    .map(point => {
      (x, y) = (percent(calendar.share_across(point.end)), percent(scale.share_down(total(point))))
      "{x.to_fixed(2)},{y.to_fixed(2)}"
    })
    .join(" ")
}

// A dot marks the fullest window of each duty, which is the one that it's judged by.
view Peaks(rolling: Rolling, line: Timeline, scale: Scale) {
  for span in line.known().spans key span.start {
    end = span.peak(rolling.work)
    if not (calendar.stretch.from <= end <= calendar.stretch.to) { continue }
    point = rolling.point(line, end)
    <i
      class="peak is-{wording.point_tone(point, rolling).name}"
      style.left="{percent(calendar.share_across(end))}%"
      style.top="{percent(scale.share_down(point.known))}%"
    >
      if point.known > rolling.most { <b>"{hours_text(point.known - rolling.most)} over"</b> }
    </i>
  }
}

// Each row's total in the window, for its heading.
pub view RowTotal(line: Timeline) {
  rolling = sliding.limit else return
  point = rolling.point(line, sliding.end)

  <span class="row-total is-{wording.point_tone(point, rolling).name}">
    <span class="gauge">
      <i style.width="{min(100, point.known * 100 / max(1, rolling.most))}%"></i>
    </span>
    <b>"{if point.possible > point.known { "≥" } else { "" }}{hours_text(point.known)}"</b>
  </span>
}
