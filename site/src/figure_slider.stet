// A slider that can be scrolled past. The browser's own jumps to wherever a finger lands on it,
// before it's known whether that finger will scroll the page. So a touch's first value is held back
// until the finger slides on or is lifted.
import ./dividing { field_text }

// While it's `free`, the figure follows the slider.
type Grip = free | landed | holding(cents: Int) | scrolling

pub view FigureSlider(amount: Int, edit typed: Text, ...input) {
  var grip = Grip.free
  var typed_before = ""

  fn set_figure(cents: Int) {
    @typed = field_text(cents)
    @grip = :free
  }

  <input
    type="range"
    value={amount}
    on.pointerdown={
      @typed_before = @typed
      @grip = if event.touch or event.pen { :landed } else { :free }
    }
    on.input={match @grip {
      :free | :holding(_) => set_figure(value)
      :landed => @grip = :holding(value)
      :scrolling => {}
    }}
    on.pointerup={if @grip is :holding(cents) { set_figure(cents) } else { @grip = :free }}
    // The browser has taken the touch over, which it may do even after the slider has moved.
    on.pointercancel={
      @typed = @typed_before
      @grip = :scrolling
    }
    on.touchend={@grip = :free}
    on.touchcancel={@grip = :free}
    ...
  />
}
