// The canvases that show a pane.
import browser
import ../paint/glass { Glass, paint_glass }
import ../paint/layout { pane_height }
import ../paint/pen { prepare }

pub view Picture(glass: Glass) {
  <div class="picture" style.aspect-ratio="{glass.width} / {pane_height}" aria-hidden="true">
    <canvas class="glass" key={glass.hour} on.mount={keep_painted(element, glass)}></canvas>
  </div>
}

// The glass is slow to paint, so that's only done when its size changes.
fn keep_painted(canvas: HTMLCanvasElement, take glass: Glass) {
  ResizeObserver(_ => if prepare(canvas, glass.width) is some(pen) { paint_glass(pen, glass) })
    .observe(canvas)
}
