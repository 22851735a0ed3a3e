// The inspection bench: the sample, and the ticket that she fills in for the loom fixer.
import extra/zoomable { Zoomable }
import ./chalk { Mark }
import ./cloth { Towel }
import ./glass { PickGlass }
import ./marks { crossing_at }
import ./sample { Sample }
import ./session

pub view Bench(sample: Sample) {
  <div class="bench">
    <Cloth sample={sample}/>
    <section class="ticket sheet" aria-label="Ticket for the loom fixer">
      <h3><span class="step">"1"</span>"Mark the flaw"</h3>
      <PickGlass
        sample={sample}
        mark={session.mark}
        cause={none}
        on.move={session.move_mark(value)}
      />
    </section>
  </div>
}

view Cloth(sample: Sample) {
  <div class="cloth">
    <Zoomable label="Zoom in on the sample" most={4.0}>
      <Towel
        sample={sample}
        fault={sample.fault}
        id="sample"
        aria-label="The sample"
        on.click={session.place_mark(
          crossing_at(sample.draft, event.x / event.width, event.y / event.height)
        )}
      >
        if session.mark is some(mark) { <Mark draft={sample.draft} mark={mark} cause={none}/> }
      </Towel>
    </Zoomable>
  </div>
}
