// What's drawn over the cloth to point things out. These go inside a cloth's <svg>.
import ./floats { cell, middle }
import ./loom { Cause, Crossing, Draft, Fault }
import ./marks { crossing_at }

// Covers the cloth, and says which crossing is clicked. Each screen has a way to do that by keys.
pub view Target(draft: Draft, on.point: Crossing) {
  <rect
    class="target"
    role="presentation"
    width={draft.ends() * cell}
    height={draft.picks() * cell}
    on.click={on.point(crossing_at(draft, event.x / event.width, event.y / event.height))}
  />
}

// Her mark. It outlines both of its threads until the cause says which one she means.
pub view Mark(draft: Draft, mark: Crossing, cause: Cause?) {
  <g class="chalk mark">
    if cause != Cause.missed_pick { <End draft={draft} end={mark.end}/> }
    if cause is none or cause == Cause.missed_pick { <Pick draft={draft} pick={mark.pick}/> }
    <circle cx={middle(mark.end)} cy={middle(mark.pick)} r="1.8"/>
  </g>
}

// Outlines the thread that has a fault.
pub view Thread(draft: Draft, fault: Fault, ...g) {
  <g class="chalk" ...>
    match fault {
      :broken_end(end, _) | :misdraw(end, _) => <End draft={draft} end={end}/>
      :missed_pick(pick) => <Pick draft={draft} pick={pick}/>
    }
  </g>
}

// Each ring goes round its crossing, so that she can see which thread is on top there. No yarn has
// its color, and its dark edge shows on the pale ones.
pub view Rings(crossings: [Crossing]) {
  <Circles class="ring-edges" crossings={crossings}/>
  <Circles class="rings" crossings={crossings}/>
}

view Circles(crossings: [Crossing], ...g) {
  <g class="chalk" ...>
    for i, crossing in crossings key i {
      <circle cx={middle(crossing.end)} cy={middle(crossing.pick)} r="5.3"/>
    }
  </g>
}

view End(draft: Draft, end: Int) {
  <Outline class="end-outline" x={end * cell} y={0} width={cell} height={draft.picks() * cell}/>
}

view Pick(draft: Draft, pick: Int) {
  <Outline class="pick-outline" x={0} y={pick * cell} width={draft.ends() * cell} height={cell}/>
}

// The dark line under the bright one keeps it visible on any yarn.
view Outline(x: Int, y: Int, width: Int, height: Int, ...g) {
  <g ...>
    <rect class="under" x={x} y={y} width={width} height={height}/>
    <rect class="over" x={x} y={y} width={width} height={height}/>
  </g>
}
