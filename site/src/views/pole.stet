// The pole, drawn against the sky as it will be when the driver arrives.
import ../asked
import ../now
import ../rules/advice { Advice }
import ../rules/sign { Sign }
import ../words/notes { note }
import ./answer { tone }
import ./sign_face { SignFace }
import ./sign_picker { SignPicker }

table sky_at(hour: Int) -> Literal {
  6..=7 or 17..=19 => "twilight"
  8..=16           => "day"
  else             => "night"
}

pub view Pole() {
  live hour = asked.arrival_entry.time?.hour else 12

  <section class="panel">
    <header>
      <h2><span class="step">"5"</span>"Which signs do you see?"</h2>
      <SignPicker/>
    </header>
    <MissingSigns/>
    <div class="scene {sky_at(@hour)} {tone(asked.verdict)}">
      <Skyline/>
      <ul aria-label="Signs on the pole">
        if asked.advice is some(advice) {
          <ReadSigns advice={advice}/>
        } else {
          for plate in asked.sighting.plates { <Hanging sign={plate.sign()}/> }
        }
      </ul>
    </div>
  </section>
}

// A sign that's been missed can turn a tow into a yes, so the driver is asked to look again.
view MissingSigns() {
  live missing = asked.survey.missing(asked.form.lot)

  if not @missing.is_empty() {
    <div class="missing">
      <p>
        "Look again. This lot usually also has: {@missing.map(plate => plate.title).join(", ")}."
      </p>
      <button class="small" on.click={for plate in copy @missing { asked.set_seen(plate, true) }}>
        "Put back"
      </button>
    </div>
  }
}

view ReadSigns(advice: Advice) {
  live question = advice.question

  for i, role in advice.roles key i {
    <Hanging
      sign={role.sign}
      meaning={note(role, @question.permit, @question.stay, now.minute)}
      decides={advice.decider == role.sign}
    />
  }
}

view Hanging(sign: Sign, meaning: Str = "", decides: Bool = false) {
  <li class.decides={decides}>
    <span class="mount"><SignFace sign={sign}/></span>
    <div class="note">
      if decides { <span class="flag">"Deciding sign"</span> }
      <h3>{sign.title}</h3>
      if not meaning.is_empty() { <p>{meaning}</p> }
    </div>
  </li>
}

view Skyline() {
  <svg viewBox="0 0 500 130" preserveAspectRatio="xMidYMax slice" aria-hidden="true">
    <path
      class="far"
      d="M0 130V78h38V62h52v22h40V70h46v60zM215 130V72l42-22 42 22v8h34V34l13-30 13 30v46h40V60h62v18h39v52z"
    />
    <circle class="lit" cx="346" cy="44" r="6"/>
    <path
      class="lit"
      d="M238 80h7v10h-7zM254 80h7v10h-7zM270 80h7v10h-7zM410 68h9v7h-9zM426 68h9v7h-9zM442 68h9v7h-9zM50 70h8v7h-8zM68 70h8v7h-8z"
    />
    <path
      class="near"
      d="M0 130V96a20 20 0 0 1 36 2a14 14 0 0 1 24 12h110a22 22 0 0 1 40-14a15 15 0 0 1 24 14h140a18 18 0 0 1 30-14a24 24 0 0 1 46 2a14 14 0 0 1 22 12h28v20z"
    />
  </svg>
}
