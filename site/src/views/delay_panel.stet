// Trying a delay on the current duty.
import ../rules/clock { Minutes, hours_text, time_text }
import ../rules/crew { Figure, Member, flight_figure }
import ../rules/outlook { Gist }
import ../rules/trials { Delay, least_room, room_of }
import ../state/flight
import ../state/store
import ../state/trial
import ../state/typed_minutes
import ./wording

// The slider covers the usual delays, and a longer one can be typed.
const slider_minutes = 6 * 60

// `member` is the duty as it's saved.
pub view DelayPanel(member: Member) {
  live delay = flight.delay_of(member)
  live members = @delay.members
  live room = least_room(store.roster, @members)
  live reach = min(@room, max(slider_minutes, @delay.minutes))
  live figures = trial.figures_before_delay(@members)
  live found = flight_figure(@figures).outlook

  <section aria-labelledby="delay-title">
    <div class="title">
      <h3 id="delay-title">"Try a delay"</h3>
      <MinutesField member={member} minutes={@delay.minutes}/>
    </div>
    if flight.crew.size > 1 or @members.size > 1 { <WhoIsLate member={member} delay={@delay}/> }
    <input
      type="range"
      class="slider"
      class.hopeful={@found is :unknown(_)}
      aria-label="Delay"
      aria-valuetext={hours_text(@delay.minutes)}
      min="0"
      max={@reach}
      style.--absorbed={absorbed_share(@found, @reach)}
      value={Int(@delay.minutes)}
      on.input={flight.set_minutes(member, value)}
    />
    if @delay.minutes > 0 {
      <p class="release">
        "Released {hours_text(@delay.minutes)} late, at {time_text(member.duty.release + @delay.minutes)}. "
        if @delay.minutes == @room { "{no_room_text(@members, @room)} for more. " }
        if trial.delays.all.size > 1 { "With the other delays: " }
        <b>{wording.harms_text(trial.harmed)}</b>
        if @figures.any(figure => is_past_lower_bound(figure, @delay.minutes)) {
          " Filling in the blank days may show more harm."
        }
      </p>
    } else if @room == 0 {
      <p class="release">"{no_room_text(@members, @room)} for a delay."</p>
    } else {
      <p class="muted">
        "Drag to make the release later, and see what it breaks."
        if trial.delays.has_any(@members) {
          " That replaces what's being tried for anyone in this crew."
        }
      </p>
    }
    if not @delay.is_alone() and @members != flight.crew {
      <p class="others">
        "This delay is for {wording.names_text(@members, store.roster)}, which isn't the same as this duty's crew."
      </p>
    }
  </section>
}

// Its key replaces the field whenever its duty changes at all, so typing can't pass to another.
view MinutesField(member: Member, minutes: Int) {
  <label class="input" on.input={typed_minutes.begin()}>
    <input
      key={member}
      id={typed_minutes.field_id}
      type="number"
      aria-label="Delay in minutes"
      min="0"
      value={minutes}
      on.change={flight.set_minutes(member, value)}
      on.blur={typed_minutes.leave()}
    />
    <span>"min"</span>
  </label>
}

view WhoIsLate(member: Member, delay: Delay) {
  <div class="segmented" role="group" aria-label="Who is delayed">
    <button
      aria-pressed={not delay.is_alone() and delay.members == flight.crew}
      on.click={flight.set_alone(member, false)}
    >
      "Whole crew"
    </button>
    <button aria-pressed={delay.is_alone()} on.click={flight.set_alone(member, true)}>
      <span>"Just {member.person(store.roster).name}"</span>
    </button>
  </div>
}

fn no_room_text(members: [Member], room: Minutes) -> Text {
  tightest = members.filter(member => room_of(store.roster, member) == room)
  "{wording.names_text(tightest, store.roster)} {if tightest.size == 1 { "has" } else { "have" }} no room"
}

fn is_past_lower_bound(figure: Figure, minutes: Minutes) -> Bool {
  figure.outlook is :within(slack, _) and not slack.is_certain and slack.minutes < minutes
}

// How much of the slider's track comes before the first limit.
fn absorbed_share(found: Gist, reach: Minutes) -> F64 {
  (:within(slack) | :unknown(slack)) = found else return 0.0
  if slack.minutes >= reach { 1.0 } else { F64(slack.minutes) / F64(reach) }
}
