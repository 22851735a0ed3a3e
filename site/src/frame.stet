// A frame in which she can zoom and move a towel. Frames that share a zoom show the same part.
import extra/zoomable { Zoom, Zoomable }

pub view Frame(label: Str, children: view(), edit zoom: Zoom = Zoom(), ...div) {
  <div class="cloth" ...>
    <Zoomable label={label} most={4.0} zoom={edit @zoom}>children()</Zoomable>
  </div>
}
