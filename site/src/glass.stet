// The inspector's pick glass. It magnifies the mark, and has buttons to move that by one thread.
import icons { Icon }
import ./chalk { Mark }
import ./cloth { Weave }
import ./floats { cell, middle }
import ./loom { Cause, Crossing }
import ./marks { Direction }
import ./sample { Sample }

const view_width = 9 * cell
const view_height = 5 * cell

pub view PickGlass(sample: Sample, mark: Crossing?, cause: Cause?, on.move: Direction) {
  <div class="glass">
    if mark is some(at) {
      (left, top) = (middle(at.end) - view_width / 2, middle(at.pick) - view_height / 2)
      <svg
        id="glass"
        viewBox="{left} {top} {view_width} {view_height}"
        preserveAspectRatio="xMidYMid slice"
        role="img"
        aria-label="The mark, magnified"
      >
        <Weave sample={sample} fault={sample.fault}/>
        <Mark draft={sample.draft} mark={at} cause={cause}/>
      </svg>
      for direction in Direction.all {
        <button
          class="move plain to-{direction.name}"
          aria-label="Move the mark {direction.name}"
          on.click={on.move(direction)}
        >
          <Icon name={icons.chevron_up}/>
        </button>
      }
    } else {
      <p><Icon name={icons.scan_search}/>"Tap the cloth where the pattern goes wrong."</p>
    }
  </div>
}
