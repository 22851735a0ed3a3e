// The totals for a roll or for a whole record. Flawed and flawless cloth are kept apart.
import ./record { Record }

pub view Tallies(record: Record) {
  <div class="tallies">
    <section class="sheet">
      <h3>{record.flawed_samples().with_noun("flawed sample", "flawed samples")}</h3>
      <dl>
        <Tally label="Well read" count={record.catches()} is_good={true}/>
        <Tally label="Misread" count={record.misreadings()}/>
        <Tally label="Misses" count={record.misses()}/>
      </dl>
    </section>
    <section class="sheet">
      <h3>{record.flawless_samples().with_noun("flawless sample", "flawless samples")}</h3>
      <dl>
        <Tally label="Rightly passed" count={record.times(:passed)} is_good={true}/>
        <Tally label="False alarms" count={record.false_alarms()}/>
      </dl>
    </section>
  </div>
}

view Tally(label: Str, count: Int, is_good: Bool = false) {
  <div class.good={is_good and count > 0} class.bad={not is_good and count > 0}>
    <dt>{label}</dt>
    <dd>{count.with_commas()}</dd>
  </div>
}
