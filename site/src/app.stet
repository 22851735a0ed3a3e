// A drill for towel mill inspectors: find the fault in a woven border, and name its cause.
import widgets/shortcuts
import ./cloth { Textures }
import ./drill { Drill }
import ./keys

view Page() {
  var listener = shortcuts.Listener()

  <div
    class="page"
    on.keydown={if @listener.press(event, keys.commands) is some(shortcut) { keys.run(shortcut) }}
  >
    <Textures/>
    <header class="masthead">
      <h1><img src="/icon.svg" alt=""/>"Reading Faults in Cloth"</h1>
    </header>
    <main><Drill/></main>
  </div>
}
