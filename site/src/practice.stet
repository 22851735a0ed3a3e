// A loom to play with. She plants a fault of her own, and sees what it does to the cloth.
import page
import ./causes { CausePicker }
import ./chalk { Target, Thread }
import ./grades { Grade, finest_grade }
import ./loom { Cause, Crossing, Fault }
import ./patterns { Pattern }
import ./plan { Plan }
import ./sample { Sample }
import ./verdict { possible_causes }
import ./wording

var pattern = Pattern.chevron
var grade: Grade = 1
var cause = Cause.broken_end

// These count from 1, as their sliders do. They may be past the edge of a smaller draft.
var end = 11
var pick = 6
var shaft = 1

live flawless = Sample.flawless(@pattern, :madder, @grade, @pattern.border(@grade))
live draft = @flawless.draft
live spot = Crossing { end: min(@end, @draft.ends()) - 1, pick: min(@pick, @draft.picks()) - 1 }

live fault: Fault = match @cause {
  :broken_end => :broken_end(@spot.end, @spot.pick)
  :missed_pick => :missed_pick(@spot.pick)
  :misdraw => :misdraw(@spot.end, min(@shaft, @draft.shafts) - 1)
}

fn move_fault(crossing: Crossing) {
  @end = crossing.end + 1
  @pick = crossing.pick + 1
}

pub view PracticeLoom() {
  var plan_pixels: F64? = none

  task measure_plan {
    await page.watch_rect("#practice", box => {
      if box is some(seen) and seen.width > 0.0 { @plan_pixels = seen.width }
    })
  }

  <div class="practice">
    <header>
      <h2>"Make a fault yourself"</h2>
      <p>"Choose a cause, and tap the cloth to put it there. Nothing here goes on your record."</p>
    </header>
    <figure class="sheet">
      <Plan
        id="practice"
        aria-label="The practice cloth"
        sample={@flawless}
        fault={@fault}
        ends={@draft.ends()}
        picks={@draft.picks()}
        pixels={@plan_pixels}
      >
        <Thread draft={@draft} fault={@fault}/>
        <Target draft={@draft} on.point={move_fault(value)}/>
      </Plan>
      <figcaption>
        "Above the cloth, a dot shows each end's shaft. Beside it, the dots show which shafts are "
        "lifted for each pick. An end is on top wherever its shaft is lifted."
      </figcaption>
    </figure>
    <section class="controls sheet" aria-label="The loom">
      <CausePicker chosen={@cause} on.choose={@cause = value}/>
      <Sliders/>
      <Effect/>
      <label>
        "Pattern"
        <select value={edit @pattern}>
          for choice in Pattern.all { <option value={choice.name}>{choice.title}</option> }
        </select>
      </label>
      <label>
        "Fineness" <input type="range" min="1" max={finest_grade} value={edit @grade}/>
      </label>
    </section>
  </div>
}

view Sliders() {
  if @cause != :missed_pick {
    <Slider label="End" most={@draft.ends()} number={edit @end}/>
  }
  if @cause == :misdraw {
    <Slider label="Shaft" most={@draft.shafts} number={edit @shaft}/>
  } else {
    <Slider label="Pick" most={@draft.picks()} number={edit @pick}/>
  }
}

view Slider(label: Str, most: Int, edit number: Int) {
  <label>
    {label} <input
      type="range"
      min="1"
      max={most}
      value={min(@number, most)}
      on.input={@number = value}
    />
  </label>
}

view Effect() {
  <div class="effect" role="status">
    if @flawless.with_fault(@fault) is some(sample) {
      changed = @draft.differences(@fault, none).size
      causes = possible_causes(sample)
      <b>{wording.what_happened(@draft, @fault)}</b>
      <p>"It changes {changed.with_noun("crossing", "crossings")}. {wording.sign(causes[0])}"</p>
      if causes.size > 1 { <p>{wording.look_alikes(causes)}</p> }
    } else {
      <b>"This changes no crossing."</b>
      <p>"Nobody could see it, so the drill never plants it."</p>
    }
  </div>
}
