// The page: a tray of clay, with a caption under it and a panel of controls beside it.
import browser
import shading { vec2 }
import ./draw/scene { Painter }
import ./exhibit
import ./framing { Framing }
import ./panel { Panel }
import ./rules/network { Network }
import ./rules/slab { Slab }
import ./rules/stress { Stress }
import ./rules/tray { Tray }
import ./words

// Nothing on the page gets around the claims of Tray.step.
claim never uses Network.start except [Tray.step]
claim never uses Network.extend except [Tray.step]
claim never uses Stress.pay except [Tray.step]

// Stress only comes from warming the clay.
claim never uses Stress.build except [Slab.warm]

// Only the painter decides where the tray is, so the pointer can't disagree with the picture.
claim never uses Framing.new except [Painter.paint]

// Only the first finger that's down holds the tool, or the comb would leap between fingers.
var held_by: Int? = none

fn follow(event: PointerEvent, is_down: Bool) {
  if @held_by is some(id) and id != event.id { return }
  @held_by = if is_down { event.id } else { none }
  size = vec2(F32(event.width), F32(event.height)).max(vec2(1, 1))
  framing = exhibit.drawn_at else return
  exhibit.send(:point(framing.place_at(vec2(F32(event.x), F32(event.y)) / size), is_down))
}

fn let_go(pointer: Int) {
  if @held_by is some(id) and id != pointer { return }
  @held_by = none
  exhibit.send(:leave)
}

// The page doesn't hear a release that happens elsewhere, as in another tab. These listeners come
// before the tray's own, which would pull the comb to where the mouse is now.
fn listen_for_missed_releases() {
  document.on_visibilitychange(_ => {
    if document.hidden {
      for pointer in exhibit.presses.keys() { drop_press(pointer) }
    }
  })

  document.on_pointermove(
    event => if event.buttons == 0 { drop_press(event.pointer_id) },
    capture: true,
  )
  document.on_pointerdown(event => drop_press(event.pointer_id), capture: true)
}

fn drop_press(pointer: Int) {
  if @held_by == pointer { let_go(pointer) }
  exhibit.end_press(pointer)
}

view Page() {
  <main
    class="exhibit dark"
    on.mount={listen_for_missed_releases()}
    on.pointerdown={exhibit.begin_press(event)}
    on.pointerup={exhibit.end_press(event.id)}
    on.pointercancel={exhibit.end_press(event.id)}
    on.pointerleave={exhibit.end_press(event.id)}
    on.keydown={exhibit.notice_visitor()}
  >
    <hgroup>
      <h1>"Mud Remembers"</h1>
      <p>
        "Comb wet clay and your strokes sink out of sight. Dry it, and they come back as cracks."
      </p>
    </hgroup>
    <div class="stage">
      <canvas
        role="img"
        aria-label="A tray of clay. Drag on it to use the chosen tool."
        on.mount={await exhibit.play(element)}
        on.pointerdown={follow(event, event.button == 0)}
        on.pointermove={follow(event, @held_by is not none)}
        on.pointerup={follow(event, false)}
        on.pointercancel={let_go(event.id)}
        on.pointerleave={let_go(event.id)}
      ></canvas>
      // A screen reader would otherwise read out every tenth of a second of a replay.
      <p
        class="caption"
        role="status"
        aria-live={if exhibit.report.is_replaying { "off" } else { "polite" }}
      >
        if exhibit.lacks_gpu {
          "This exhibit needs a browser that has WebGPU."
        } else {
          {words.caption(exhibit.report)}
          if exhibit.report.is_touring { <small>"Touch the tray to make your own."</small> }
        }
      </p>
    </div>
    <Panel report={exhibit.report}/>
  </main>
}
