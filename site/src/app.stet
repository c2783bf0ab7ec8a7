import widgets/tooltips
import ./asked
import ./now { DeviceClock, RealClock }
import ./saved
import ./views/answer { Answer }
import ./views/answer_bar { AnswerBar }
import ./views/calendar { CalendarButton }
import ./views/examples { ExampleBanner, ExamplesMenu }
import ./views/hours { HoursPicker }
import ./views/lots { LotPicker }
import ./views/nearby { Nearby }
import ./views/permits { PermitPicker }
import ./views/plan { YourPlan }
import ./views/pole { Pole }
import ./views/small_print { SmallPrint }
import ./views/ticket { Ticket }
import ./views/timeline { Timeline }
import ./views/when { WhenPicker }
import ./words/times { clock_text, date_text }

with DeviceClock = RealClock {}

view Page() {
  <header class="top">
    <span class="logo" aria-hidden="true">"P"</span>
    <hgroup>
      <h1>"Can I park here now?"</h1>
      <p>
        "Quillbrook University · " <time>"{date_text(now.minute)}, {clock_text(now.minute)}"</time>
      </p>
    </hgroup>
    <div class="tools"><ExamplesMenu/><CalendarButton/></div>
  </header>
  <main>
    if saved.tracked_question is some(question) { <Ticket question={question}/> }
    <ExampleBanner/>
    <div class="questions">
      <LotPicker/>
      <PermitPicker/>
      <WhenPicker/>
      <HoursPicker/>
    </div>
    <div class="results">
      <Pole/>
      <div class="outcome">
        <Answer/>
        if asked.advice is some(advice) {
          <YourPlan question={advice.question} parts={asked.plan}/>
          <Nearby advice={advice}/>
        }
      </div>
      if asked.advice is some(advice) { <Timeline advice={advice}/> }
    </div>
    <SmallPrint/>
  </main>
  <AnswerBar/>
  <tooltips.Tooltips/>
}
