// The colleagues who could take a duty or swap it, and why the others couldn't.
import widgets/toasts
import ../rules/clock { day_text, minutes_a_day }
import ../rules/cover { Obstacle }
import ../rules/crew { Member }
import ../rules/offers { Offer, Options, SwapOffer, options_for }
import ../rules/roster { Person }
import ../rules/schedule { Duty }
import ../state/pointer
import ../state/trial
import ./wording

// A short list has this many offers, and this many swaps, until the rest are opened.
const first_few = 3

pub view CoverList(owner: Person, duty: Duty, is_short: Bool = false) {
  var is_open = false

  live given = Member { person_id: owner.id, duty }
  live found = options_for(trial.current, @given, trial.kind)
  live is_folded = is_short and not @is_open

  <div class="cover">
    if @found.offers.is_empty() and @found.swaps.is_empty() {
      <p class="nobody">
        if @found.refusals.is_empty() {
          "Nobody else has this role."
        } else {
          "Nobody can take it."
        }
      </p>
    }
    <ul>
      for offer in listed(@found.offers, @is_folded) key offer.person.id {
        <OfferRow owner={owner} duty={duty} offer={offer}/>
      }
      for swap in listed(@found.swaps, @is_folded) key swap.theirs.person_id {
        <SwapRow owner={owner} duty={duty} swap={swap}/>
      }
    </ul>
    if is_short and rest_text(@found) is some(rest) {
      <button class="link more" aria-expanded={@is_open} on.click={@is_open = not @is_open}>
        if @is_open { "Show fewer" } else { "Show {rest}" }
      </button>
    }
    if not @found.refusals.is_empty() {
      <details>
        <summary>"{@found.refusals.size.with_noun("colleague", "colleagues")} ruled out"</summary>
        <ul>
          for refusal in @found.refusals key refusal.person.id {
            <li class="refusal">
              <span>
                <b>{refusal.person.name}</b>" "<small>{obstacle_text(refusal.obstacle)}</small>
              </span>
            </li>
          }
        </ul>
      </details>
    }
  </div>
}

fn listed<T>(all: [T], is_folded: Bool) -> [T] {
  if is_folded { all[..min(all.size, first_few)] } else { all }
}

// What a short list leaves out, as in "2 more offers and 1 more swap".
fn rest_text(found: Options) -> Text? {
  (offers, swaps) = (found.offers.size - first_few, found.swaps.size - first_few)
  var parts = List<Text>()
  if offers > 0 { parts.push(offers.with_noun("more offer", "more offers")) }
  if swaps > 0 { parts.push(swaps.with_noun("more swap", "more swaps")) }
  if parts.is_empty() { none } else { parts.join(" and ") }
}

view OfferText(offer: Offer, in_exchange: Duty? = none) {
  <span>
    <b>{offer.person.name}</b>" "
    <small>
      "could absorb {wording.slack_figure(offer.slack)} ({wording.stop_tag(offer.slack.stop)})"
    </small>
    if in_exchange is some(theirs) {
      " "<small>"in exchange for {wording.duty_name(theirs)}"</small>
    }
    if offer.unplanned is some(day) {
      " "<small class="unplanned">"{day_text(day)} isn't planned yet"</small>
    }
  </span>
}

view OfferRow(owner: Person, duty: Duty, offer: Offer) {
  <li class="offer">
    <OfferText offer={offer}/>
    <button
      class="small"
      aria-label="Hand over {day_text(duty.day())} to {offer.person.name}"
      on.click={if pointer.is_first_click(event) { hand_over(owner, duty, offer.person) }}
    >
      "Hand over"
    </button>
  </li>
}

fn hand_over(owner: Person, duty: Duty, taker: Person) {
  if trial.hand_over(Member { person_id: owner.id, duty }, taker.id) {
    toasts.show(
      "{taker.name} now has {wording.duty_name(duty)} on {day_text(duty.day())}.",
      kind: :success,
    )
  } else {
    toasts.show("{taker.name} can no longer take that duty.", kind: :warning)
  }

  Window.focus("grid")
}

view SwapRow(owner: Person, duty: Duty, swap: SwapOffer) {
  <li class="swap">
    <OfferText offer={swap.offer} in_exchange={swap.theirs.duty}/>
    <button
      class="small"
      aria-label="Swap {day_text(duty.day())} with {swap.offer.person.name}"
      on.click={if pointer.is_first_click(event) { make_swap(owner, duty, swap) }}
    >
      "Swap"
    </button>
  </li>
}

fn make_swap(owner: Person, duty: Duty, swap: SwapOffer) {
  colleague = swap.offer.person
  if trial.swap(Member { person_id: owner.id, duty }, swap.theirs) {
    toasts.show(
      "{colleague.name} now has {wording.duty_name(duty)} on {day_text(duty.day())}, and {owner.name} has {wording.duty_name(swap.theirs.duty)}.",
      kind: :success,
    )
  } else {
    toasts.show(
      "That swap with {colleague.name} is no longer possible, so nothing was changed.",
      kind: :warning,
    )
  }

  Window.focus("grid")
}

fn obstacle_text(obstacle: Obstacle) -> Text {
  match obstacle {
    :on_leave => "On leave"
    :on_duty => "Already on duty"
    :blank(day) => "{day_text(day)} is blank"
    :limit(duty, reading) =>
      "{wording.reading_text(reading)} on {day_text(duty.start / minutes_a_day)}"
  }
}
