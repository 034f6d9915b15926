// How the current duty measures up to each limit.
import ../rules/clock { hours_text }
import ../rules/limits { Gauge, Reading }
import ../rules/outlook { readings }
import ../rules/schedule { Duty }
import ../state/selection
import ../state/store
import ./wording

pub view Readings(duty: Duty) {
  live all = readings(selection.line, duty, store.limits)

  <section aria-labelledby="readings-title">
    <h3 id="readings-title">"Limits at this duty"</h3>
    if @all.is_empty() { <p class="muted">"No limits are set."</p> }
    <ul class="readings">
      for number, reading in @all key number { <ReadingRow reading={reading}/> }
    </ul>
  </section>
}

view ReadingRow(reading: Reading) {
  <li class="is-{wording.reading_tone(reading).name}">
    <span class="limit">{wording.limit_name(reading.limit)}</span>
    <b class="spare">{wording.spare_text(reading)}</b>
    <span class="meter" aria-hidden="true">
      <i class="maybe" style.width="{fullness(reading.worst, reading)}%"></i>
      <i class="sure" style.width="{fullness(reading.best, reading)}%"></i>
    </span>
    <small class="measured">{measured_text(reading)}</small>
  </li>
}

// A full meter is at its limit. Rest fills it by getting shorter.
fn fullness(gauge: Gauge, reading: Reading) -> Int {
  (part, whole) = if reading.limit.is_ceiling() {
    (gauge.value, gauge.bound)
  } else {
    (gauge.bound, gauge.value)
  }

  if part >= whole { 100 } else { part * 100 / whole }
}

fn measured_text(reading: Reading) -> Text {
  (best, worst) = (reading.best, reading.worst)
  if reading.limit.is_ceiling() {
    unknown = if best == worst {
      ""
    } else {
      ", and {hours_text(worst.value - best.value)} unknown"
    }

    return "{hours_text(best.value)} of {hours_text(best.bound)}{unknown}"
  }

  if best == worst {
    return "{hours_text(best.value)}, needs {hours_text(best.bound)}"
  }

  if reading.verdict() is :breach {
    return "At most {hours_text(best.value)}, needs {hours_text(best.bound)}"
  }

  needs = if best.bound == worst.bound { "needs" } else { "may need" }
  "{hours_text(worst.value)} known, {needs} {hours_text(worst.bound)}"
}
