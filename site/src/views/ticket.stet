// The stay that the driver has started. Its arrival is fixed, so a time limit can't slide along
// with the clock while the page is open.
import icons { Icon }
import ../asked
import ../now
import ../parking
import ../rules/countdown { minutes_left }
import ../rules/moving { next_move, pay_until }
import ../rules/question { Question }
import ../rules/verdict { Verdict }
import ../saved
import ../tracked
import ../words/times { length_text, moment_text }
import ./answer { tone }

pub view ParkButton() {
  if parking.can_park {
    <button
      on.click={
        parking.park()
        Window.focus("ticket")
      }
    >
      <Icon name={icons.car_front}/>
      if saved.tracked_question is none { "I've parked here" } else { "Track this stay instead" }
    </button>
  }
}

pub view Ticket(question: Question) {
  live verdict = question.answer()
  live deadline = @verdict.last_minute(question.stay.back) else question.stay.arrive
  live left = minutes_left(@verdict, question.stay.back, now.zone, now.instant)
  live is_late = @left is none

  <section
    id="ticket"
    class="banner {if @is_late { "tone-no" } else { tone(@verdict) }}"
    aria-label="Your parked car"
    tabindex="-1"
  >
    <b>
      if @left is some(left) { "{length_text(left)} left" } else { "Time's up" }
    </b>
    <p>
      "Your car is in the {question.lot.title} lot. "
      {instruction(@verdict, @is_late, moment_text(@deadline, now.minute))}
      if pay_until(@verdict, tracked.plan, now.minute) is some(until) {
        " Keep the meter paid until {moment_text(until, now.minute)}."
      }
    </p>
    <NextMove/>
    if not asked.shows_tracked {
      <button class="small" on.click={parking.show_stay()}>"Show this stay"</button>
    }
    <button class="small" on.click={parking.drive_away()}>"I've left"</button>
    for prompt in tracked.prompts key prompt.lot() {
      match prompt {
        :button(moved) => <MovedButton moved={moved}/>
        :wait(lot, until) => <div class="moved wait">
          "Wait: the {lot.title} lot doesn't take your car until {moment_text(until, now.minute)}."
        </div>
      }
    }
  </section>
}

view MovedButton(moved: Question) {
  <div class="moved">
    <button
      on.click={
        Window.focus("ticket")
        parking.move_to(moved.lot)
      }
    >
      <Icon name={icons.car_front}/>
      "I've moved it to {moved.lot.title}"
    </button>
  </div>
}

view NextMove() {
  if tracked.plan is none {
    <div class="next-move">"No plan fits your hours."</div>
  } else if next_move(tracked.plan) is some(next) {
    <div class="next-move">
      "Next move: to the {next.lot.title} lot at {moment_text(next.minute, now.minute)}."
    </div>
  }
}

fn instruction(verdict: Verdict, is_late: Bool, deadline: Str) -> Text {
  match (verdict, is_late) {
    (:yes | :pay(_), false) => "You're due back at {deadline}."
    (:yes | :pay(_), true) => "You were due back at {deadline}, and later hasn't been checked."
    (_, false) => "Move it by {deadline}."
    (_, true) => "Move it now. It had to go by {deadline}."
  }
}
