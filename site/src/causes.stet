// The three causes to choose from, each with a scrap of cloth that shows it.
import ./chalk { Thread }
import ./cloth { Weave }
import ./floats { cell }
import ./loom { Cause, Crossing }
import ./sample { Sample }
import ./scraps { Scrap, scrap_at, twill_scrap }
import ./wording

// The scraps are of a twill, unless there's a marked sample to cut them from.
pub view CausePicker(
  chosen: Cause?,
  on.choose: Cause,
  marked: (Sample, Crossing)? = none,
  is_blind: Bool = false,
) {
  <div class="causes" role="group" aria-label="Cause">
    for cause in Cause.all {
      <button
        class="plain"
        aria-label={wording.title(cause)}
        aria-pressed={chosen == cause}
        on.click={on.choose(cause)}
      >
        <Picture
          scrap={match marked {
            some((sample, mark)) => scrap_at(sample, mark, cause, is_blind)
            none => twill_scrap(cause)
          }}
        />
        <span><b>{wording.title(cause)}</b><small>{wording.meaning(cause)}</small></span>
      </button>
    }
    if is_blind {
      <small class="examples">
        "In a test, each picture is just an example of its cause. "
        "The right one may not match the sample."
      </small>
    }
  </div>
}

view Picture(scrap: Scrap) {
  live (ends, picks) = (scrap.ends, scrap.picks)

  <svg
    viewBox="{@ends.first * cell} {@picks.first * cell} {@ends.count * cell} {@picks.count * cell}"
    aria-hidden="true"
  >
    <Weave sample={scrap.cloth} fault={scrap.fault}/>
    <Thread draft={scrap.cloth.draft} fault={scrap.fault}/>
  </svg>
}
