pub view SmallPrint() {
  <details class="panel">
    <summary>"How the signs are read"</summary>
    <ol>
      <li>"A closure outranks everything, whatever permit you hold."</li>
      <li>"No parking means nobody. Game pass only means nobody without one."</li>
      <li>
        "No permit needed lifts the permit signs, and nothing else. So does a game pass, during game hours."
      </li>
      <li>"A time limit counts only while its sign is in force."</li>
      <li>
        "A stay includes the minute that you're back, so being back at 6:00 isn't in time for a sign that starts at 6:00."
      </li>
    </ol>
    <p>"Quillbrook, its signs and its calendar are made up. Don't use this for a real lot."</p>
  </details>
}
