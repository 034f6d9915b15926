// The colleagues who could take a duty, and why the others couldn't.
import widgets/toasts
import ../rules/clock { day_text, minutes_a_day }
import ../rules/cover { Obstacle }
import ../rules/crew { Member }
import ../rules/offers { Offer, colleagues_for }
import ../rules/roster { Person }
import ../rules/schedule { Duty }
import ../state/store
import ../state/trial
import ./wording

pub view CoverList(owner: Person, duty: Duty) {
  live bare = trial.delays.saved_with(store.roster, Member { person_id: owner.id, duty })
  live found = colleagues_for(trial.roster, @bare, owner, duty, trial.kind)

  <div class="cover">
    if @found.offers.is_empty() {
      <p class="nobody">
        if @found.refusals.is_empty() {
          "Nobody else has this role."
        } else {
          "Nobody can take it."
        }
      </p>
    }
    <ul>
      for offer in @found.offers key offer.person.id {
        <OfferRow owner={owner} duty={duty} offer={offer}/>
      }
    </ul>
    if not @found.refusals.is_empty() {
      <details>
        <summary>"{@found.refusals.size.with_noun("colleague", "colleagues")} ruled out"</summary>
        <ul>
          for refusal in @found.refusals key refusal.person.id {
            <li class="refusal">
              <span>
                <b>{refusal.person.name}</b>" "<small>{obstacle_text(refusal.obstacle)}</small>
              </span>
            </li>
          }
        </ul>
      </details>
    }
  </div>
}

view OfferRow(owner: Person, duty: Duty, offer: Offer) {
  <li class="offer">
    <span>
      <b>{offer.person.name}</b>" "
      <small>
        "could absorb {wording.slack_figure(offer.slack)} ({wording.stop_tag(offer.slack.stop)})"
      </small>
      if offer.unplanned is some(day) {
        " "<small class="unplanned">"{day_text(day)} isn't planned yet"</small>
      }
    </span>
    <button
      class="small"
      aria-label="Hand over {day_text(duty.day())} to {offer.person.name}"
      on.click={if event.click_count < 2 { hand_over(owner, duty, offer.person) }}
    >
      "Hand over"
    </button>
  </li>
}

fn hand_over(owner: Person, duty: Duty, taker: Person) {
  if trial.hand_over(Member { person_id: owner.id, duty }, taker.id) {
    toasts.show(
      "{taker.name} now has {wording.duty_name(duty)} on {day_text(duty.day())}.",
      kind: :success,
    )
  } else {
    toasts.show("{taker.name} can no longer take that duty.", kind: :warning)
  }

  Window.focus("grid")
}

fn obstacle_text(obstacle: Obstacle) -> Text {
  match obstacle {
    :on_leave => "On leave"
    :on_duty => "Already on duty"
    :blank(day) => "{day_text(day)} is blank"
    :limit(duty, reading) =>
      "{wording.reading_text(reading)} on {day_text(duty.start / minutes_a_day)}"
  }
}
