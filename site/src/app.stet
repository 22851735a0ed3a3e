// A drill for towel mill inspectors: find the fault in a woven border, and name its cause.
import ./cloth { Textures, Towel }
import ./session

view Page() {
  <div class="page">
    <Textures/>
    <header class="masthead">
      <h1><img src="/icon.svg" alt=""/>"Reading Faults in Cloth"</h1>
    </header>
    <main>
      if session.sample is some(sample) {
        <Towel sample={sample} fault={sample.fault} id="sample" aria-label="The sample">""</Towel>
      }
    </main>
  </div>
}
