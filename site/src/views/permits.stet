import ../asked
import ../rules/sign { Permit }

// Pressing the permit that's checked selects it again, since another tab may have chosen since. A
// browser sends no change for that, and for the space bar no click either.
pub view PermitPicker() {
  <section class="panel">
    <h2 id="permit-question"><span class="step">"2"</span>"What permit do you hold?"</h2>
    <div class="tags" role="radiogroup" aria-labelledby="permit-question">
      for permit in Permit.all {
        <label class="choice permit-{permit.name}">
          <input
            type="radio"
            name="permit"
            aria-label={permit.title}
            checked={asked.form.permit == permit}
            on.click={asked.choose_permit(permit)}
            on.keydown.space={asked.choose_permit(permit)}
          />
          <b>{permit.letter}</b>
          {permit.title}
        </label>
      }
    </div>
  </section>
}
