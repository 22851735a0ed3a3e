// The pattern card that comes with a sample. It shows how a corner of the border should look.
import ./plan { Plan }
import ./sample { Sample }

const card_ends = 16
const card_picks = 10

pub view PatternCard(sample: Sample) {
  <section class="pattern-card sheet">
    <Plan
      id="card"
      aria-label="The pattern, woven without a fault"
      sample={sample}
      fault={none}
      ends={min(card_ends, sample.draft.ends())}
      picks={min(card_picks, sample.draft.picks())}
    >
      ""
    </Plan>
    <div>
      <h3>"The pattern card"</h3>
      <p>
        "This is how the top left corner should look. The dark lengthwise threads are called "
        <b>"ends"</b>
        " ("
        <i>"tana"</i>
        "), and the light crosswise ones "
        <b>"picks"</b>
        " ("
        <i>"bana"</i> ")."
      </p>
      <p class="muted">
        "The dots above the cloth show which shaft each end is threaded on. "
        "Those beside it show which shafts are lifted for each pick."
      </p>
    </div>
  </section>
}
