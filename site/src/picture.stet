// The page's two canvases, and the loop that keeps them up to date.
import browser

import ./book
import ./drawing/backdrop
import ./drawing/letters { Stamps }
import ./drawing/pen { Pen }
import ./drawing/scene

fn pen_for(canvas: HTMLCanvasElement) -> Pen {
  Pen(canvas, book.sheet, book.zoom * window.device_pixel_ratio.clamp(1.0, 2.5))
}

fn animate(pen: Pen) {
  stamps = Stamps(pen)
  scene.draw(pen, stamps, book.leaf)
  var last_frame = await Window.next_frame()
  loop {
    now = await Window.next_frame()

    // A hidden tab gets no frames, so a long gap counts as a short one.
    book.advance(min(now - last_frame, 100.0) / 1000.0)
    last_frame = now
    scene.draw(pen, stamps, book.leaf)
  }
}

// A second finger may land anywhere in the window.
fn watch_fingers() {
  document.on_touchstart(event => book.count_fingers(event.touches.size), passive: true)
}

// The children lie between the canvases, so that things can fly over them.
pub view Picture(children: view()) {
  // A canvas is made afresh whenever this changes.
  live canvas_key = "{book.leaf.world.lesson.name} {book.leaf.world.paper.size.x} {book.zoom}"

  <canvas
    key={@canvas_key}
    class="backdrop"
    aria-hidden="true"
    on.mount={backdrop.draw(pen_for(element), book.leaf.world)}
  ></canvas>
  children()
  <div
    class="surface cursor-{book.cursor.name}"
    on.mount={watch_fingers()}
    on.pointerdown={book.press(event)}
    on.pointermove={book.move(event)}
    on.pointerup={book.release(event)}
    on.pointercancel={book.cancel(event)}
    on.touchend={
      // A tap is replayed as a click, which would land on the field that it has just opened.
      if book.open_label is not none { event.prevent_default() }
    }
  >
    <canvas
      key={@canvas_key}
      class="scene"
      role="img"
      aria-label="Figure {book.leaf.world.lesson.figure}. {book.leaf.caption.line}"
      on.mount={await animate(pen_for(element))}
    ></canvas>
    <div id="sky" class="sky"></div>
  </div>
}
