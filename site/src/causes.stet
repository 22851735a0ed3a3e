// The three causes to choose from, each with a scrap of cloth that shows it.
import ./chalk { Thread }
import ./cloth { Weave }
import ./loom { Cause, Fault }
import ./patterns { Pattern }
import ./sample { Sample }
import ./wording

const swatch = Sample.flawless(:twill, :indigo, 1, Pattern.twill.border(1))

table example(cause: Cause) -> Fault {
  :broken_end  => :broken_end(12, 0)
  :missed_pick => :missed_pick(7)
  :misdraw     => :misdraw(12, 2)
}

pub view CausePicker(chosen: Cause?, on.choose: Cause) {
  <div class="causes" role="group" aria-label="Cause">
    for cause in Cause.all {
      <button
        class="plain"
        aria-label={wording.title(cause)}
        aria-pressed={chosen == cause}
        on.click={on.choose(cause)}
      >
        <svg viewBox="80 40 90 70" aria-hidden="true">
          <Weave sample={swatch} fault={example(cause)}/>
          <Thread draft={swatch.draft} fault={example(cause)}/>
        </svg>
        <span><b>{wording.title(cause)}</b><small>{wording.meaning(cause)}</small></span>
      </button>
    }
  </div>
}
