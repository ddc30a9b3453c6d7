// A slider that can be scrolled past. The browser's own jumps to wherever a finger lands on it,
// before it's known whether that finger will scroll the page. So a touch's first value is held back
// until it turns out to be a slide or a tap.
import ./dividing { field_text }

// While it's `free`, the figure follows the slider.
type Grip = free | landed | holding(cents: Int) | scrolling

// How far a finger may stray in a tap, in pixels.
const tap_slop = 15.0

// It's running for as long as the page is moving, as after a flick.
action come_to_rest() {
  restart if running

  await sleep(100ms)
}

task watch_scrolling {
  loop {
    await Window.wait_for(["scroll"])
    come_to_rest()
  }
}

pub view FigureSlider(amount: Int, edit typed: Text, ...input) {
  var grip = Grip.free
  var typed_before = ""
  var tap_y: F64? = none  // A touch that catches a moving page can't be a tap.

  fn set_figure(cents: Int) {
    @typed = field_text(cents)
    @grip = :free
  }

  <input
    type="range"
    value={amount}
    on.pointerdown={
      @typed_before = @typed
      @tap_y = if come_to_rest.running { none } else { event.client_y }
      @grip = if event.touch or event.pen { :landed } else { :free }
    }
    on.input={match @grip {
      :free | :holding(_) => set_figure(value)
      :landed => @grip = :holding(value)
      :scrolling => {}
    }}
    on.pointerup={
      is_tap = @tap_y is some(y) and (event.client_y - y).abs() < tap_slop
      if is_tap and @grip is :holding(cents) { set_figure(cents) } else { @grip = :free }
    }
    // The browser has taken the touch over, which it may do even after the slider has moved.
    on.pointercancel={
      @typed = @typed_before
      @grip = :scrolling
    }
    on.touchend={@grip = :free}
    on.touchcancel={@grip = :free}
    ...
  />
}
