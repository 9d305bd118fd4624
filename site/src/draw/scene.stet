// The whole picture. A Scene holds what's kept on the GPU, and can be made again at any time.
import browser
import graphics as g
import shading { black }
import ../world { World }
import ./fabric { Fabric }
import ./tabletop

pub type Scene { sweater: Fabric }

pub fn Scene.new(state: World) -> Scene { Scene { sweater: Fabric(state.shape, state.stitches) } }

pub fn Scene.draw(self, state: World, canvas: HTMLCanvasElement) {
  frame = g.Frame.new(canvas)
  view = state.camera.view()
  pixel_size = view.size.y / F32(frame.height)
  frame.render_to_screen(black, (edit pass) => {
    pass.camera = view
    pass.fill(pixel => tabletop.color_at(pixel.position_2d(), pixel_size))
    @sweater.draw(edit pass, i32(state.stitches.size), 0, pixel_size)
  })
}
