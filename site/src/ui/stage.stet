// The picture of the specimen, which can be turned by dragging or by the arrow keys.
import browser
import worker
import ../picture/marks {
  Sight, Tag, clearest_top, face_transform, sights, tag_size, tags, top_height, top_size,
  top_spread,
}
import ../picture/paint { paint }
import ../picture/scene { Scene }
import ../rules/space { angle_of }
import ./session
import ./viewer

// The picture is rough while it's moving, and is painted again in full once it has come to rest.
const rough_size = 380
const finest_size = 1300

const degrees_per_pixel = 0.4
const degrees_per_key = 8.0

pub view Stage() {
  var held_by: Int? = none

  task repaint {
    restart on session.question, viewer.pose, viewer.blade_height

    await next_draw()
    show_picture(paint(scene_at(rough_size)), rough_size)
    await sleep(200ms)

    // Two pixels to each one of the page's are enough for smooth edges.
    scene = scene_at(
      (document.element("canvas#specimen").client_width * 2).clamp(rough_size, finest_size)
    )
    show_picture(await worker.run(() => paint(scene)) else return, scene.size)
  }

  <div
    class="stage"
    role="application"
    aria-label="Specimen. The arrow keys turn it."
    tabindex="0"
    on.pointerdown={if event.button == 0 { @held_by = event.id }}
    on.pointermove={
      if @held_by == event.id {
        viewer.rotate(-event.dx * degrees_per_pixel, event.dy * degrees_per_pixel)
      }
    }
    on.pointerup={@held_by = none}
    on.pointercancel={@held_by = none}
    on.keydown.left.prevent={viewer.rotate(degrees_per_key, 0.0)}
    on.keydown.right.prevent={viewer.rotate(-degrees_per_key, 0.0)}
    on.keydown.up.prevent={viewer.rotate(0.0, -degrees_per_key)}
    on.keydown.down.prevent={viewer.rotate(0.0, degrees_per_key)}
  >
    <TopMarks/>
    <canvas id="specimen" aria-hidden="true"></canvas>
    <Marks/>
  </div>
}

// Once the cut is made, the blade can be slid to see how the shapes change on the way to the plane.
pub view BladeControls() {
  <div class="blade">
    <button class="small" on.click={viewer.show_whole()}>"Whole"</button>
    <input
      type="range"
      aria-label="Depth of the blade"
      min="0"
      max={viewer.blade_clear}
      value={(viewer.blade_clear - viewer.blade_height).round()}
      on.input={viewer.move_blade(viewer.blade_clear - value)}
    />
    <button class="small" on.click={viewer.face_the_cut()}>"Face the cut"</button>
  </div>
}

fn scene_at(size: Int) -> Scene {
  Scene(session.question, viewer.camera, viewer.blade_height, size)
}

fn show_picture(pixels: [u8], size: Int) {
  canvas = document.element("canvas#specimen")
  pen = canvas.get_context("2d") else return
  canvas.width = size
  canvas.height = size
  pen.put_image_data(ImageData(Uint8ClampedArray(pixels), size), 0, 0)
}

// These lie under the canvas, so the specimen may hide them.
view TopMarks() {
  <svg viewBox="-100 -100 200 200" aria-hidden="true">
    <g class="top-mark" transform={face_transform(session.question.plane, viewer.camera)}>
      <TopWord along={-top_spread}/>
      <TopWord along={top_spread}/>
    </g>
  </svg>
}

view TopWord(along: F64) { <text x={along} y={3.0 - top_height}>"TOP"</text> }

view Marks() {
  live plane = session.question.plane
  live top: F64? = if session.report is none {
    clearest_top(session.question, viewer.camera)
  } else {
    none
  }

  <svg
    viewBox="-100 -100 200 200"
    role="img"
    aria-label="The cut face is seen from {@plane.side().name}"
  >
    for i, sight in sights(@plane, viewer.camera) key i { <SightArrow sight={sight}/> }
    if viewer.blade_height == viewer.blade_clear {
      for tag in tags(session.question, viewer.camera, @top) { <NameTag tag={tag}/> }
    }
    // Until the cut is made, one TOP is painted last of all, so that nothing can hide it.
    if @top is some(along) {
      <g class="raised-top" transform={face_transform(@plane, viewer.camera)}>
        <rect
          x={along - top_size.x / 2.0}
          y={-top_height - top_size.y / 2.0}
          width={top_size.x}
          height={top_size.y}
          rx="1.5"
        />
        <TopWord along={along}/>
      </g>
    }
  </svg>
}

view NameTag(tag: Tag) {
  live aside = tag.place - tag.anchor

  <g class="tag tissue-{tag.tissue.name}" transform="translate({tag.anchor.x} {tag.anchor.y})">
    <line x2={@aside.x} y2={@aside.y}/>
    <circle r="0.8"/>
    <rect
      x={@aside.x - tag_size.x / 2.0}
      y={@aside.y - tag_size.y / 2.0}
      width={tag_size.x}
      height={tag_size.y}
      rx={tag_size.y / 2.0}
    />
    <text x={@aside.x} y={@aside.y + 1.7}>{tag.tissue.label}</text>
  </g>
}

// This is drawn with the eye at the origin, looking along x.
view SightArrow(sight: Sight) {
  live gaze = sight.foot - sight.eye
  live tip = @gaze.length() - 1.0

  <g class="sight" transform="translate({sight.eye.x} {sight.eye.y})">
    <g transform="rotate({angle_of(@gaze)})">
      <path class="shaft" d="M 0 0 H {@tip - 4.0}"/>
      <path d="M {@tip} 0 l -6 -2.8 v 5.6 Z"/>
    </g>
    <circle r="7"/>
    <path class="white" d="M -5.2 0 Q 0 -6.4 5.2 0 Q 0 6.4 -5.2 0 Z"/>
    <circle r="2"/>
  </g>
}
