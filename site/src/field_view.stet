// The canvas that shows the field.
import browser
import vectors { vec2 }
import ./picture/ground
import ./picture/paint
import ./picture/scenery
import ./rules/field { Field }

fn animate(canvas: HTMLCanvasElement, field: Field) {
  pen = paint.fit(canvas, F64(canvas.client_width) * window.device_pixel_ratio) else return
  backdrop = paint.layer(F64(canvas.width)) else return
  ground.draw(backdrop, field)
  loop {
    seconds = (await Window.next_frame()) / 1000.0
    paint.overlay(pen, backdrop)
    for tree in field.trees {
      scenery.draw_tree(pen, paint.at(tree.trunk), vec2(seconds.sin(), 0.0))
    }

    scenery.draw_bunting(pen, vec2(1.0, 0.0), seconds)
  }
}

pub view FieldView(field: Field) {
  <canvas
    id="field"
    role="img"
    aria-label="The field"
    on.mount={await animate(element, field)}
  ></canvas>
}
