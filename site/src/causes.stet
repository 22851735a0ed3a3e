// The three causes to choose from, each with its picture.
import ./chalk { Thread }
import ./cloth { Weave }
import ./floats { cell }
import ./loom { Cause, Crossing }
import ./pictures { Picture, picture_at, twill_picture }
import ./sample { Sample }
import ./wording

// The pictures are of a twill, unless there's a marked sample to cut them from.
pub view CausePicker(
  chosen: Cause?,
  on.choose: Cause,
  marked: (Sample, Crossing)? = none,
  is_blind: Bool = false,
) {
  <div class="causes" role="group" aria-label="Cause">
    for cause in Cause.all {
      <button
        class="plain"
        aria-label={wording.title(cause)}
        aria-pressed={chosen == cause}
        on.click={on.choose(cause)}
      >
        <CausePicture
          picture={match marked {
            some((sample, mark)) => picture_at(sample, mark, cause, is_blind)
            none => twill_picture(cause)
          }}
        />
        <span><b>{wording.title(cause)}</b><small>{wording.meaning(cause)}</small></span>
      </button>
    }
    if is_blind {
      <small class="examples">
        "In a test, each picture is just an example of its cause. "
        "The right one may not match the sample."
      </small>
    }
  </div>
}

view CausePicture(picture: Picture) {
  live (ends, picks) = (picture.ends, picture.picks)

  <svg
    viewBox="{@ends.first * cell} {@picks.first * cell} {@ends.count * cell} {@picks.count * cell}"
    aria-hidden="true"
  >
    <Weave sample={picture.cloth} fault={picture.fault}/>
    <Thread draft={picture.cloth.draft} fault={picture.fault}/>
  </svg>
}
