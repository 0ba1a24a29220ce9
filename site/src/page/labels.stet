// Words that are pinned to places in the picture.
import shading { Vec2, vec2 }
import ../marsh/land
import ../marsh/marsh { Marsh }
import ../marsh/shore
import ../rules/ledger { Egg, NestId }
import ./lens
import ./sight
import ./stage

table Notice | words: Str {
  caught     | "Forgery caught"
  own        | "Her own egg!"
  neighbors  | "A neighbor’s egg"
  painted    | "Your egg, caught"
  cuckoo     | "A cuckoo!"
  changeling | "Your egg hatched!"
  learning   | "Learning her first clutch"
}

data Caption { key nest: NestId, notice: Notice }

const caption_seconds = 3.2

// The viewer is told what the host can't know: whose egg it really was.
fn captions(marsh: Marsh) -> List<Caption> {
  var all = List<Caption>()
  for nest in 0..ledger.nest_count {
    notice = hatchling(marsh, nest)
      else latest_rejection(marsh, nest)
      else lesson(marsh, nest)
      else continue
    all.push(Caption { nest, notice })
  }

  all
}

fn hatchling(marsh: Marsh, nest: NestId) -> Notice? {
  for chick in marsh.chicks {
    if chick.nest() != nest or marsh.now > chick.hatched + caption_seconds * 2 { continue }
    if chick.is_cuckoo { return :cuckoo }
    if marsh.commons.ledger.eggs[chick.egg].mother == :viewer { return :changeling }
  }

  none
}

fn latest_rejection(marsh: Marsh, nest: NestId) -> Notice? {
  item = try marsh.commons.news.last_where(item => item.nest == nest and item.event is :rejected(_))
  :rejected(egg) = item.event else return none
  if marsh.now >= item.time + caption_seconds { return none }
  rejection(marsh.commons.ledger.eggs[egg], marsh.warblers[nest].id)
}

fn lesson(marsh: Marsh, nest: NestId) -> Notice? {
  host = marsh.warblers[nest]
  if host.mind.memory is none and marsh.now > host.flight.ends { :learning } else { none }
}

fn rejection(egg: Egg, host: Int) -> Notice {
  match egg.mother {
    :cuckoo(_) => :caught
    :viewer => :painted
    :warbler(id) => if id == host { :own } else { :neighbors }
  }
}

data RowLabel { key year: Int, y: F32 }

// A row gets a label if this many pixels of it are clear of the controls.
const label_room: F32 = 18

fn row_labels() -> List<RowLabel> {
  (camera, now) = (lens.camera, stage.marsh.now)
  top = camera.to_world(camera.cover.near + label_room).y
  bottom = camera.to_world(camera.window - camera.cover.far - label_room).y
  shore.between(stage.marsh.shore, top, bottom, now).map(row => RowLabel {
    year: row.year,
    y: max(shore.row_y(row.year, now), shore.first_row_y - 3),
  })
}

pub view Labels() {
  live shown = captions(stage.marsh)
  live rows = row_labels()

  <div class="labels">
    for caption in @shown {
      <Pinned at={land.nest_at(caption.nest) - vec2(0, land.nest_radius)}>
        <span class="caption {caption.notice.name}">{caption.notice.words}</span>
      </Pinned>
    }
    for row in @rows { <YearLabel row={row}/> }
  </div>
}

// It belongs at the left end of its row, and slides from there as far as it must to stay in sight.
view YearLabel(row: RowLabel) {
  live at = vec2(5.2, row.y)
  live pixel = lens.camera.to_window(@at)
  live near = (sight.clear_corner(@pixel.y) + 2 - @pixel).to_f64()
  live far = (lens.camera.window - lens.camera.cover.far - 2 - @pixel).to_f64()

  <Pinned at={@at}>
    <span
      class="row-year"
      style.translate="clamp({@near.x}px + 50%, 0px, {@far.x}px - 50%) clamp({@near.y}px + 50%, 0px, {@far.y}px - 50%)"
    >
      "Year {row.year}"
    </span>
  </Pinned>
}

view Pinned(at: Vec2, children: view()) {
  live pixel = lens.camera.to_window(at)

  <div class="pinned" style.left="{F64(@pixel.x)}px" style.top="{F64(@pixel.y)}px">children()</div>
}
