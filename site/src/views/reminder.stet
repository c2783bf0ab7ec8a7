import browser
import icons { Icon }
import ../rules/advice { Advice }
import ../now
import ../words/reminder { reminder }

pub view ReminderButton(advice: Advice) {
  fn download(move_by: Int) {
    text = reminder(advice.question.lot, move_by, advice.for_the_rest.first(), Clock.now())
    Files.download(File([text], "move-your-car.ics"))
  }

  if advice.verdict is :move(last, _, _) and last > now.minute {
    <button on.click={download(last)}><Icon name={icons.bell}/>"Add to my calendar"</button>
  }
}
