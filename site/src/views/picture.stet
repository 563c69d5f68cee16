// The arena through a camera, with a drawing laid over it.
import browser
import ../picture/camera { Camera }
import ../picture/painter { Styling, paint_arena }
import ../picture/raster { Raster, Side }
import ../state/results

// The children are SVG, in the picture's pixels. While it's `is_moving`, it's painted more
// coarsely.
pub view Picture(
  camera: Camera,
  styling: Styling,
  width: Side,
  height: Side,
  is_moving: Bool,
  children: view(),
  ...div,
) {
  var canvas: HTMLCanvasElement? = none

  task paint {
    restart on @canvas, camera, styling, width, is_moving, results.surveyed_plan

    _ = await Window.next_frame()
    target = @canvas else return
    coarseness = if is_moving { 2 } else { 1 }
    var raster = Raster(camera, width / coarseness, height / coarseness)
    paint_arena(edit raster, results.surveyed_plan, results.survey.scene, styling)
    show(raster, target)
  }

  <div class="picture" ...>
    <canvas aria-hidden="true" on.mount={@canvas = element}></canvas>
    <svg viewBox="0 0 {width} {height}" preserveAspectRatio="xMidYMid slice">children()</svg>
  </div>
}

fn show(raster: Raster, canvas: HTMLCanvasElement) {
  pen = canvas.get_context("2d") else return
  canvas.width = raster.width
  canvas.height = raster.height
  pen.put_image_data(ImageData(Uint8ClampedArray(raster.pixels), raster.width, raster.height), 0, 0)
}
