// Small pictures of eggs, each on a canvas of its own, for the frame loop to draw on.
import browser

pub data Picture { canvas: HTMLCanvasElement, egg: Size }

var pictures: List<Picture> = []

pub fn showing() -> List<Picture> {
  @pictures.retain(picture => picture.canvas.is_connected)
  @pictures.filter(picture => picture.canvas.check_visibility(visibility_property: true))
}

pub view Thumbnail(egg: Size, label: Str) {
  <canvas
    key={egg}
    class="thumbnail"
    role="img"
    aria-label={label}
    on.mount={@pictures.push(Picture { canvas: element, egg })}
  ></canvas>
}
