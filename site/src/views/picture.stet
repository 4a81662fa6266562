// The canvases that show a pane.
import browser
import ../motion
import ../paint/glass { Glass, paint_glass }
import ../paint/layout { pane_height }
import ../paint/pen { prepare }
import ../paint/running { paint_glimpse }
import ../rules/flow { Glimpse }

// `glimpses` is empty for a clean pane, and otherwise has one for each of the glass's courses.
pub view Picture(glass: Glass, glimpses: List<Glimpse>) {
  fn animate(canvas: HTMLCanvasElement) {
    loop {
      now = await Window.next_frame()
      pen = prepare(canvas, glass.width) else return
      is_still = motion.is_reduced()
      for i, glimpse in glimpses { paint_glimpse(pen, glass.courses[i], glimpse, now, is_still) }
    }
  }

  <div class="picture" style.aspect-ratio="{glass.width} / {pane_height}" aria-hidden="true">
    <canvas class="glass" key={glass.hour} on.mount={keep_painted(element, glass)}></canvas>
    if not glimpses.is_empty() {
      <canvas class="drops" on.mount={await animate(element)}></canvas>
    }
  </div>
}

// The glass is slow to paint, so that's only done when its size changes, or the browser gives the
// canvas back blank after restarting its graphics.
fn keep_painted(canvas: HTMLCanvasElement, take glass: Glass) {
  ResizeObserver(_ => repaint(canvas, glass)).observe(canvas)
  canvas.on_contextrestored(_ => repaint(canvas, glass))
}

fn repaint(canvas: HTMLCanvasElement, glass: Glass) {
  if prepare(canvas, glass.width) is some(pen) { paint_glass(pen, glass) }
}
