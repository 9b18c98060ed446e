// The page: a tray of clay, with a caption under it and a panel of controls beside it.
import browser
import ./draw/scene { Painter }
import ./exhibit
import ./framing { Framing }
import ./panel { Panel }
import ./presses
import ./rules/network { Network }
import ./rules/slab { Slab }
import ./rules/stress { Stress }
import ./rules/tray { Tray }
import ./words

// Nothing on the page gets around the claims of Tray.step.
claim never uses Network.start except [Tray.step]
claim never uses Network.extend except [Tray.step]
claim never uses Stress.pay except [Tray.step]

// Stress only comes from warming the clay.
claim never uses Stress.build except [Slab.warm]

// Only the painter decides where the tray is, so the pointer can't disagree with the picture.
claim never uses Framing.new except [Painter.paint]

view Page() {
  <main
    class="exhibit dark"
    on.mount={presses.listen_for_missed_releases()}
    on.pointerdown={presses.begin(event)}
    on.pointerup={presses.end(event.id)}
    on.pointercancel={presses.end(event.id)}
    on.pointerleave={presses.end(event.id)}
    on.keydown={presses.notice_use()}
  >
    <hgroup>
      <h1>"Mud Remembers"</h1>
      <p>
        "Comb wet clay and your strokes sink out of sight. Dry it, and they come back as cracks."
      </p>
    </hgroup>
    <div class="stage">
      <canvas
        role="img"
        aria-label="A tray of clay. Drag on it to use the chosen tool."
        on.mount={await exhibit.play(element)}
        on.pointerdown={presses.point_at_tray(event, is_down: event.button == 0)}
        on.pointermove={presses.point_at_tray(event, is_down: presses.has_tool(event.id))}
        on.pointerup={presses.point_at_tray(event, is_down: false)}
        on.pointercancel={presses.leave_tray(event.id)}
        on.pointerleave={presses.leave_tray(event.id)}
      ></canvas>
      // A screen reader would otherwise read out every tenth of a second of a replay.
      <p
        class="caption"
        role="status"
        aria-live={if exhibit.report.is_replaying { "off" } else { "polite" }}
      >
        if exhibit.lacks_gpu {
          "This exhibit needs a browser that has WebGPU."
        } else {
          {words.caption(exhibit.report)}
          if exhibit.report.is_touring { <small>"Touch the tray to make your own."</small> }
        }
      </p>
    </div>
    <Panel report={exhibit.report}/>
  </main>
}
