// The page's pointers and keys: which press holds the tool, and whether anyone is using the page.
import browser
import shading { vec2 }
import ./exhibit

// Only the first finger that's down on the tray holds the tool, or the comb would leap between
// fingers. Any other press only counts as use.
type Press = with_tool | without_tool

// The pointers that are down anywhere on the page, by their ids.
var held = Map<Int, Press>()

// Whether a pointer or a key has been pressed, or a press has ended, since the last frame.
var was_used = false

pub fn notice_use() { @was_used = true }

// Whether the page is in use, or has been since this was last asked.
pub fn take_use() -> Bool { replace(edit @was_used, false) or not @held.is_empty() }

// Another mouse button may open a menu, and then its release is never heard.
pub fn begin(event: PointerEvent) {
  notice_use()
  if event.button == 0 and not @held.has(event.id) { @held[event.id] = :without_tool }
}

// Every press ends here. The tray hears of a release first, so a press only has the tool still if
// its release was missed.
pub fn end(pointer: Int) {
  press = @held.swap_remove(pointer) else return
  notice_use()
  if press == :with_tool { exhibit.send(:leave) }
}

// The page doesn't hear a release that happens elsewhere, as in another tab. These listeners come
// before the tray's own, which would pull the comb to where the mouse is now.
pub fn listen_for_missed_releases() {
  document.on_visibilitychange(_ => {
    if document.hidden {
      for pointer in @held.keys() { end(pointer) }
    }
  })

  document.on_pointermove(event => if event.buttons == 0 { end(event.pointer_id) }, capture: true)
  document.on_pointerdown(event => end(event.pointer_id), capture: true)
}

pub fn has_tool(pointer: Int) -> Bool { @held.get(pointer) == :with_tool }

// Moves the tool to this pointer, which has it for as long as it's down.
pub fn point_at_tray(event: PointerEvent, is_down: Bool) {
  if is_tool_with_another(event.id) { return }
  if is_down { @held[event.id] = :with_tool } else { give_up_tool(event.id) }
  size = vec2(F32(event.width), F32(event.height)).max(vec2(1, 1))
  framing = exhibit.drawn_at else return
  exhibit.send(:point(framing.place_at(vec2(F32(event.x), F32(event.y)) / size), is_down))
}

pub fn leave_tray(pointer: Int) {
  if is_tool_with_another(pointer) { return }
  give_up_tool(pointer)
  exhibit.send(:leave)
}

fn is_tool_with_another(pointer: Int) -> Bool {
  @held.any((other, press) => other != pointer and press == :with_tool)
}

// The press itself goes on until the page hears that it has ended.
fn give_up_tool(pointer: Int) {
  if has_tool(pointer) { @held[pointer] = :without_tool }
}
