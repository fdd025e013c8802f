import browser
import ./paint/scene
import ./rules/day { Day }

var day = Day.generate(1)

fn keep_painting(canvas: HTMLCanvasElement) {
  loop {
    scene.paint(canvas, @day, 0.0)
    _ = await Window.next_frame()
  }
}

view Page() {
  <main>
    <canvas
      id="sky"
      role="img"
      aria-label="Hills under drifting clouds"
      on.mount={await keep_painting(element)}
    ></canvas>
  </main>
}
