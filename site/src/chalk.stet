// What's drawn over the cloth to point things out. These go inside a cloth's <svg>.
import ./floats { cell, middle }
import ./loom { Cause, Crossing, Draft }

// Her mark. It outlines both of its threads until the cause says which one she means.
pub view Mark(draft: Draft, mark: Crossing, cause: Cause?) {
  <g class="mark">
    if cause != Cause.missed_pick {
      <Outline
        class="marked-end"
        x={mark.end * cell}
        y={0}
        width={cell}
        height={draft.picks() * cell}
      />
    }
    if cause is none or cause == Cause.missed_pick {
      <Outline
        class="marked-pick"
        x={0}
        y={mark.pick * cell}
        width={draft.ends() * cell}
        height={cell}
      />
    }
    <circle cx={middle(mark.end)} cy={middle(mark.pick)} r="1.8"/>
  </g>
}

// The dark line under the bright one keeps it visible on any yarn.
view Outline(x: Int, y: Int, width: Int, height: Int, ...g) {
  <g ...>
    <rect class="under" x={x} y={y} width={width} height={height}/>
    <rect class="over" x={x} y={y} width={width} height={height}/>
  </g>
}
