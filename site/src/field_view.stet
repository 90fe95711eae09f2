// The canvas that shows the field.
import browser
import ./hand
import ./outlook
import ./picture/air { Air }
import ./picture/easel
import ./picture/scene { Pitch, Scene, Timing }
import ./picture/trails { Trail }
import ./play
import ./spotlight

live shown = Scene {
  camp: outlook.camp,
  air: Air(outlook.forecast.wind, outlook.camp.site),
  pitches: List.filled_by(outlook.guests.size, index => pitch_to_draw(index)),
  trial: outlook.trial,
  spotlight: spotlight.tent,
  is_dark: play.current.is_dark(),
}

fn pitch_to_draw(index: Size) -> Pitch {
  review = outlook.verdicts[index]
  before = outlook.standing_verdicts.get(index) else review
  Pitch {
    tent: outlook.camp.site.tents[index],
    camper: outlook.guests[index],
    review,
    trail: Trail(outlook.camp, index),
    change: review.stars() - before.stars(),
  }
}

fn pixels_wide(canvas: HTMLCanvasElement) -> F64 {
  F64(canvas.client_width) * min(window.device_pixel_ratio, 2.0)
}

fn animate(canvas: HTMLCanvasElement) {
  var timing = Timing {}
  var last_frame = await Window.next_frame()
  loop {
    // The backdrop is painted again only for a new size or a new field.
    (size, number) = (pixels_wide(canvas), play.field_number)
    picture = easel.set_up(canvas, size, play.current.festival.field) else return
    while size == pixels_wide(canvas) and number == play.field_number {
      picture.draw(@shown, timing)
      frame = await Window.next_frame()
      timing.advance(@shown, (frame - last_frame) / 1000.0)
      last_frame = frame

      // This stills the wind and the flapping, but people still walk to the tap.
      if Window.matches_media("(prefers-reduced-motion: reduce)") { timing.now = 0.0 }
    }
  }
}

pub view FieldView(...canvas) {
  live camp = play.current.camp

  <canvas
    id="field"
    role="application"
    tabindex="0"
    autofocus
    class.aiming={not hand.is_empty}
    aria-label="The field, with {@camp.site.tents.size.with_noun("tent", "tents")}"
    on.mount={await animate(element)}
    ...
  ></canvas>
}
