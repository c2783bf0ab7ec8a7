// On a phone the answer is far below the questions, so its headline stays at the foot of the
// screen.
import icons { Icon }
import ../asked
import ../now
import ../words/answers { headline }
import ./answer { VerdictIcon, tone }

pub view AnswerBar() {
  live top = asked.verdict.map(verdict => headline(verdict, now.minute))

  <button
    class="plain answer-bar {tone(asked.verdict)}"
    on.click={
      Window.scroll_to("answer")
      Window.focus("answer")
    }
  >
    <VerdictIcon verdict={asked.verdict}/>
    <span>
      if @top is some(top) { <b>{top.title}</b> " {top.day}" } else { <b>"Check your times"</b> }
    </span>
    "Why?"
    <Icon name={icons.chevron_right}/>
  </button>
}
