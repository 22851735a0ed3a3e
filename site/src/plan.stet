// Draws cloth as a weaver plans it, with the threading above and the lifting pattern to its right.
import ./cloth { Weave }
import ./floats { cell, middle }
import ./loom { Draft, Fault }
import ./sample { Sample }

const gap = 4

// This shows the first `ends` and `picks` of the sample's draft, woven with `fault`. The children
// are drawn over the cloth.
pub view Plan(sample: Sample, fault: Fault?, ends: Size, picks: Size, children: view(), ...svg) {
  live shafts_size = sample.draft.shafts * cell + gap
  live (width, height) = (ends * cell, picks * cell)

  <svg
    class="plan"
    viewBox="0 {-@shafts_size} {@width + @shafts_size} {@height + @shafts_size}"
    role="img"
    ...
  >
    <Threading draft={sample.draft} fault={fault} ends={ends}/>
    <g transform="translate({@width + gap} 0)">
      <Lifting draft={sample.draft} fault={fault} picks={picks}/>
      <ShaftNumbers shafts={sample.draft.shafts}/>
    </g>
    <svg width={@width} height={@height}><Weave sample={sample} fault={fault}/></svg>
    children()
  </svg>
}

// Each shaft has a row, with the first one nearest to the cloth.
view Threading(draft: Draft, fault: Fault?, ends: Size) {
  <g class="threading" transform="translate(0 {-gap}) scale(1 -1)">
    <Grid columns={ends} rows={draft.shafts}/>
    for end in 0..ends {
      shaft = draft.threading[end]
      match fault {
        some(:misdraw(misdrawn, wrong_shaft)) if misdrawn == end and wrong_shaft != shaft => {
          <Dot class="gone" column={end} row={shaft}/>
          <Dot class="astray" column={end} row={wrong_shaft}/>
        }
        some(:broken_end(broken, _)) if broken == end => <Dot
          class="gone"
          column={end}
          row={shaft}
        />
        else => <Dot column={end} row={shaft}/>
      }
    }
  </g>
}

view Lifting(draft: Draft, fault: Fault?, picks: Size) {
  <g class="lifting">
    <Grid columns={draft.shafts} rows={picks}/>
    for pick in 0..picks {
      for shaft in 0..draft.shafts if draft.is_lifted(shaft, pick) {
        <Dot class.gone={fault == Fault.missed_pick(pick)} column={shaft} row={pick}/>
      }
    }
  </g>
}

// Each number is level with its shaft's row of the threading, and above its column of the lifting.
view ShaftNumbers(shafts: Int) {
  for shaft in 0..shafts {
    <text x={middle(shaft)} y={-gap - middle(shaft)}>"{shaft + 1}"</text>
  }
}

view Grid(columns: Int, rows: Int) {
  live across = List.filled_by(rows + 1, row => "M0 {row * cell}h{columns * cell}").join("")
  live down = List.filled_by(columns + 1, column => "M{column * cell} 0v{rows * cell}").join("")

  <path class="lines" d="{@across}{@down}"/>
}

view Dot(column: Int, row: Int, ...circle) {
  <circle cx={middle(column)} cy={middle(row)} r="3" .../>
}
