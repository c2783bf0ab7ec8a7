import browser
import icons { Icon }
import ../rules/advice { Advice }
import ../now
import ../rules/plan { Part }
import ../words/reminder { plan_reminders, reminder }

pub view ReminderButton(advice: Advice) {
  fn download(move_by: Int) {
    text = reminder(advice.question.lot, move_by, advice.for_the_rest.first(), Clock.now())
    Files.download(File([text], "move-your-car.ics"))
  }

  if advice.verdict is :move(last, _, _) and last > now.minute {
    <button on.click={download(last)}><Icon name={icons.bell}/>"Add to my calendar"</button>
  }
}

pub view MovesButton(parts: [Part]) {
  fn download() {
    Files.download(File([plan_reminders(parts, Clock.now())], "parking-plan.ics"))
  }

  if parts.size > 1 {
    <button on.click={download()}><Icon name={icons.bell}/>"Add the moves to my calendar"</button>
  }
}
