// The whole picture. A Scene holds what's kept on the GPU, and can be made again at any time.
import browser
import graphics as g
import shading { black }
import ../piece
import ../world { World }
import ./fabric { Fabric }
import ./paper
import ./tabletop

pub type Scene { old_sweater: Fabric, new_sweater: Fabric, scarf: Fabric }

pub fn Scene.new(state: World) -> Scene {
  Scene {
    old_sweater: Fabric(state.layout.old_sweater, state.stitches),
    new_sweater: Fabric(state.layout.new_sweater, state.pattern[..piece.new_size]),
    scarf: Fabric(state.layout.scarf, state.pattern[piece.new_size..]),
  }
}

pub fn Scene.draw(self, state: World, canvas: HTMLCanvasElement) {
  frame = g.Frame.new(canvas)
  view = state.camera.view()
  pixel_size = view.size.y / F32(frame.height)
  frame.render_to_screen(black, (edit pass) => {
    pass.camera = view
    pass.fill(pixel => tabletop.color_at(pixel.position_2d(), pixel_size))
    paper.draw(edit pass, pixel_size)
    @new_sweater.draw_chart(edit pass, pixel_size)
    @scarf.draw_chart(edit pass, pixel_size)
    @old_sweater.draw(edit pass, i32(state.stitches.size), 0, pixel_size)
  })
}
