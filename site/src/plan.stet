// Draws cloth as a weaver plans it, with the threading above and the lifting pattern to its right.
import ./cloth { Weave }
import ./floats { cell, middle }
import ./loom { Draft, Fault }
import ./sample { Sample }

const gap = 4
const usual_number_size = 7.0

// On the screen, a shaft's number needs type of this size, and a row and a column this wide.
const number_pixels = 12.0
const shaft_pixels = 9.0

// This shows the first `ends` and `picks` of the sample's draft, woven with `fault`. The children
// are drawn over the cloth. If it's told how many `pixels` wide it is, it gives the shafts as much
// of that as their numbers need.
pub view Plan(
  sample: Sample,
  fault: Fault?,
  ends: Size,
  picks: Size,
  children: view(),
  pixels: F64? = none,
  ...svg,
) {
  live pitch = pixels.map(room => shaft_pitch(ends, sample.draft.shafts, room)) else cell
  live shafts_size = sample.draft.shafts * @pitch + gap
  live number_size = pixels.map(room => {
    max(usual_number_size, number_pixels * F64(ends * cell + @shafts_size) / room)
  })
  live (width, height) = (ends * cell, picks * cell)

  <svg
    class="plan"
    viewBox="0 {-@shafts_size} {@width + @shafts_size} {@height + @shafts_size}"
    font-size={@number_size else usual_number_size}
    role="img"
    ...
  >
    <Threading draft={sample.draft} fault={fault} ends={ends} pitch={@pitch}/>
    <g transform="translate({@width + gap} 0)">
      <Lifting draft={sample.draft} fault={fault} picks={picks} pitch={@pitch}/>
      <ShaftNumbers shafts={sample.draft.shafts} pitch={@pitch}/>
    </g>
    <svg width={@width} height={@height}><Weave sample={sample} fault={fault}/></svg>
    children()
  </svg>
}

// How far apart the shafts are drawn. That's never less than the threads are, and they never take
// more than half of the width.
fn shaft_pitch(ends: Size, shafts: Int, pixels: F64) -> Int {
  cloth = ends * cell + gap
  cloth_pixels = max(pixels - F64(shafts) * shaft_pixels, pixels / 2.0)
  (F64(cloth) * shaft_pixels / cloth_pixels).ceil().to_int_clamped(cell, max(cell, cloth / shafts))
}

fn along(shaft: Int, pitch: Int) -> Int { shaft * pitch + pitch / 2 }

// Each shaft has a row, with the first one nearest to the cloth.
view Threading(draft: Draft, fault: Fault?, ends: Size, pitch: Int) {
  <g class="threading" transform="translate(0 {-gap}) scale(1 -1)">
    <Grid columns={ends} rows={draft.shafts} width={cell} height={pitch}/>
    for end in 0..ends {
      shaft = draft.threading[end]
      (x, y) = (middle(end), along(shaft, pitch))
      match fault {
        some(:misdraw(misdrawn, wrong_shaft)) if misdrawn == end and wrong_shaft != shaft => {
          <Dot class="gone" x={x} y={y}/>
          <Dot class="astray" x={x} y={along(wrong_shaft, pitch)}/>
        }
        some(:broken_end(broken, _)) if broken == end => <Dot class="gone" x={x} y={y}/>
        else => <Dot x={x} y={y}/>
      }
    }
  </g>
}

view Lifting(draft: Draft, fault: Fault?, picks: Size, pitch: Int) {
  <g class="lifting">
    <Grid columns={draft.shafts} rows={picks} width={pitch} height={cell}/>
    for pick in 0..picks {
      for shaft in 0..draft.shafts if draft.is_lifted(shaft, pick) {
        <Dot
          class.gone={fault == Fault.missed_pick(pick)}
          x={along(shaft, pitch)}
          y={middle(pick)}
        />
      }
    }
  </g>
}

// Each number is level with its shaft's row of the threading, and above its column of the lifting.
view ShaftNumbers(shafts: Int, pitch: Int) {
  for shaft in 0..shafts {
    <text x={along(shaft, pitch)} y={-gap - along(shaft, pitch)}>"{shaft + 1}"</text>
  }
}

// The width and the height are those of one box.
view Grid(columns: Int, rows: Int, width: Int, height: Int) {
  live across = List.filled_by(rows + 1, row => "M0 {row * height}h{columns * width}").join("")
  live down = List.filled_by(columns + 1, column => "M{column * width} 0v{rows * height}").join("")

  <path class="lines" d="{@across}{@down}"/>
}

view Dot(x: Int, y: Int, ...circle) {<circle cx={x} cy={y} r="3" .../>}
