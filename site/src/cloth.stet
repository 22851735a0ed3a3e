// Draws a sample's cloth as yarn, and as part of a towel.
import random
import ./dyes { Rgb }
import ./floats { cell, floats_of }
import ./loom { Fault }
import ./sample { Sample }

// The sample's draft woven with `fault`, which needn't be the sample's own.
pub view Weave(sample: Sample, fault: Fault?) {
  live floats = floats_of(sample.draft, fault)
  live yarns = sample.dye.yarns(sample.grade)
  live ground = @yarns.warp

  <g class="weave">
    <rect
      width={sample.draft.ends() * cell}
      height={sample.draft.picks() * cell}
      fill="rgb({@ground.red * 6 / 10} {@ground.green * 6 / 10} {@ground.blue * 6 / 10})"
    />
    <Yarn class="weft" path={@floats.weft} color={@yarns.weft}/>
    <Yarn class="binding" path={@floats.binding} color={@yarns.binding}/>
    <Yarn class="warp" path={@floats.warp} color={@yarns.warp}/>
  </g>
}

// The same floats are stroked several times, each narrower than the last, to make them look round.
view Yarn(path: Str, color: Rgb, ...g) {
  <g stroke="rgb({color.red} {color.green} {color.blue})" ...>
    <path class="shadow" d={path}/>
    <path class="body" d={path}/>
    <path class="shade" d={path}/>
    <path class="core" d={path}/>
    <path class="sheen" d={path}/>
    <path class="twist" d={path} stroke="url(#twist)"/>
  </g>
}

// A border between two strips of terry pile. The children are drawn over it, in its own units.
pub view Towel(sample: Sample, fault: Fault?, children: view(), is_on_loom: Bool = false, ...svg) {
  live warp = sample.dye.yarns(sample.grade).warp
  live (ends, picks) = (sample.draft.ends(), sample.draft.picks())

  <div class="towel" style.background-color="rgb({@warp.red} {@warp.green} {@warp.blue})">
    <Pile/>
    <div class="band">
      <svg class="border" viewBox="0 0 {@ends * cell} {@picks * cell}" role="img" ...>
        <Weave sample={sample} fault={fault}/>
        children()
      </svg>
      if is_on_loom { <BareWarp ends={@ends} picks={@picks}/> }
    </div>
    <Pile/>
  </div>
}

// This covers the border at first, and draws back a pick at a time as the shuttle crosses.
view BareWarp(ends: Int, picks: Int) {
  <div class="bare-warp" style.--ends={ends} style.--picks={picks}>
    <span class="shuttle"></span>
  </div>
}

// Its width alone sets the size of its loops. A strip that's made taller shows more of them.
view Pile() {
  <svg class="pile" viewBox="0 0 360 22" preserveAspectRatio="xMidYMin meet" aria-hidden="true">
    <rect width="360" height="360" fill="url(#pile)"/>
  </svg>
}

const pile_tile = 96
const pile_loops = scatter_loops()

// Rows of small arches, each a little out of line.
fn scatter_loops() -> Text {
  var rng = random.new(1), path = ""
  for row in 0..=9 {
    for column in 0..pile_tile / 4 {
      x = F64(column * 4 + row % 2) + rng.float() * 1.4 - 1.0
      y = F64(row * 4) + rng.float() * 3.0
      lean = rng.float() * 4.0 - 2.0
      path.add(
        "M{x.to_fixed(1)} {y.to_fixed(1)}c{(lean - 1.5).to_fixed(1)} -5 {(lean + 4.0).to_fixed(1)} -5 2.4 0"
      )
    }
  }

  path
}

// The page draws these once, and every cloth refers to them.
pub view Textures() {
  <svg class="textures" aria-hidden="true">
    <pattern
      id="twist"
      width="2.4"
      height="2.4"
      patternUnits="userSpaceOnUse"
      patternTransform="rotate(40)"
    >
      <rect width="0.7" height="2.4" fill="black" opacity="0.11"/>
    </pattern>
    <pattern id="pile" width={pile_tile} height="36" patternUnits="userSpaceOnUse">
      <path class="loop-shadow" d={pile_loops} transform="translate(0.4 1)"/>
      <path class="loop" d={pile_loops}/>
    </pattern>
  </svg>
}
