// A drill for towel mill inspectors: find the fault in a woven border, and name its cause.
import ./cloth { Textures }
import ./drill { Drill }
import ./grades { top_level }
import ./keys
import ./session

view Page() {
  <div class="page" on.keydown={keys.press(event)}>
    <Textures/>
    <header class="masthead">
      <h1><img src="/icon.svg" alt=""/>"Reading Faults in Cloth"</h1>
      <p class="level">
        <span id="level">"Level {session.level} of {top_level}"</span>
        <span class="rungs" aria-hidden="true">
          for rung in 1..=top_level { <i class.reached={rung <= session.level}></i> }
        </span>
      </p>
    </header>
    <main><Drill/></main>
  </div>
}
