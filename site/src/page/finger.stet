// A finger on the marsh or on the easel, which act on a pointer as it comes down and lifts.
import browser

// A browser follows a tap with a click on whatever is under the finger by then, which may be a
// button that the tap has just brought there. This calls that off, and moves the keyboard's focus
// as the click would have.
pub fn lift(event: BasicEvent, touched: HTMLCanvasElement?) {
  event.prevent_default()
  if touched is some(canvas) { canvas.focus(focus_visible: false, prevent_scroll: true) }
}
