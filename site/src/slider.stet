// A slider that a finger can scroll past.
//
// The browser's own jumps to a finger as it lands, before it's known whether the finger has come to
// scroll. So this one holds that setting back until the finger lifts, or has gone sideways.

// In pixels. By this far, a browser has decided whether a swipe scrolls.
const drag_distance = 16.0

// A finger or a pen that may be scrolling, with where it landed and the setting that's under it.
data Touch { pointer: Int, x: F64, y: F64, setting: Int? = none }

fn Touch.is_dragged_to(self, event: PointerEvent) -> Bool {
  (event.client_x - @x).abs() > max(drag_distance, (event.client_y - @y).abs())
}

pub view Slider(setting: Int, on.set: Int, ...input) {
  var touch: Touch? = none

  fn accept(held: Touch) {
    @touch = none
    if held.setting is some(wanted) { on.set(wanted) }
  }

  // A finger that scrolls sends no more pointer events, so it's never accepted. Not every pen
  // sends a touchend, so a key frees the slider too.
  <input
    type="range"
    value={setting}
    on.input={if edit @touch is some(held) { held.setting = value } else { on.set(value) }}
    on.pointerdown={
      @touch = if event.touch or event.pen {
        Touch { pointer: event.id, x: event.client_x, y: event.client_y }
      } else {
        none
      }
    }
    on.pointermove={
      if @touch is some(held) and held.pointer == event.id and held.is_dragged_to(event) {
        accept(held)
      }
    }
    on.pointerup={if @touch is some(held) and held.pointer == event.id { accept(held) }}
    on.touchend={@touch = none}
    on.touchcancel={@touch = none}
    on.keydown={@touch = none}
    ...
  />
}
