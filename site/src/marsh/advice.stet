// What the easel tells a painter to do next. Her `model` is the look that the host remembers.
import ../rules/look { Feature, Look }
import ./room { Room }

// All that the easel says of an egg, which `is_bare` if it has no marks. A host who has learned
// nothing gives no model.
pub fn remarks(egg: Look, is_bare: Bool, room: Room, model: Look?) -> Text? {
  var said = List<Text>()
  if room.brushes.is_empty() { said.push("This egg can take no more marks.") }
  if model is some(look) {
    said.push(best_change(egg, is_bare, room, look) else "That’s a fine likeness.")
  }

  if said.is_empty() { none } else { said.join(" ") }
}

// Of the changes that can be made, the one that would bring an egg nearest to a model, unless it's
// already very near. If none can, it's a step that would make one possible.
fn best_change(egg: Look, is_bare: Bool, room: Room, model: Look) -> Text? {
  flaws = Feature.all.filter(feature => gain_from(feature, egg, model) >= 10)
  if flaws.is_empty() { return none }

  curable = flaws.filter(
    feature => can_change(feature, egg.level(feature) < model.level(feature), is_bare, room)
  )
  if curable.max_by(feature => gain_from(feature, egg, model)) is some(feature) {
    remedy(feature, egg.level(feature) < model.level(feature))
  } else if is_bare {
    remedy(:speckles, true)
  } else {
    "Undo, or wipe it clean, to make room."
  }
}

// The sliders can always be moved, though ink only shows in a mark, and marks can always be taken
// off.
fn can_change(feature: Feature, needs_more: Bool, is_bare: Bool, room: Room) -> Bool {
  match feature {
    :hue | :depth => true
    :ink => not is_bare
    :speckles => not needs_more or room.brushes.has(:speckle)
    :blotches => not needs_more or room.brushes.has(:blotch)
    :scrawls => not needs_more or room.brushes.has(:scrawl)
    :crown => if needs_more { room.is_top_open } else { room.is_point_open }
  }
}

fn gain_from(fixed: Feature, egg: Look, model: Look) -> Int {
  egg.difference(Look.of(feature => (if feature == fixed { model } else { egg }).level(feature)))
}

table remedy(feature: Feature, needs_more: Bool) -> Str {
  :hue      | true  => "Move the color toward blue."
  :hue      | false => "Move the color toward red."
  :depth    | true  => "Make the shell richer."
  :depth    | false => "Make the shell paler."
  :ink      | true  => "Use darker ink."
  :ink      | false => "Use redder ink."
  :speckles | true  => "Add speckles."
  :speckles | false => "It has too many speckles."
  :blotches | true  => "Add blotches."
  :blotches | false => "It has too many blotches."
  :scrawls  | true  => "Add scrawls."
  :scrawls  | false => "It has too many scrawls."
  :crown    | true  => "Put more marks near the top."
  :crown    | false => "Put more marks near the point."
}
