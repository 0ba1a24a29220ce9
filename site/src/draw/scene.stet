// Draws the marsh, from the water up.
import browser
import graphics { Frame }
import shading { black }
import ./camera { Camera }
import ./ground
import ./shot { Shot }

pub fn draw(canvas: HTMLCanvasElement, camera: Camera, time: F32) {
  frame = Frame.new(canvas)
  shot = Shot { time, pixel: camera.view().size.y / F32(frame.height) }
  frame.render_to_screen(black, (edit pass) => {
    pass.camera = camera.view()
    pass.fill(pixel => ground.color_at(pixel.position_2d(), shot))
  })
}
