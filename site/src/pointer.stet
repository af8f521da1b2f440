// Turns the pointer's events into treaties, choices of mail to follow or a book to read, and moves
// of the lens. presses.stet has already decided which of them count.
import shading { Vec2, vec2 }
import extra/gestures { Motion }
import ./desk
import ./hand { Draft, Target }
import ./lens { Lens }
import ./lettering { LabelLayout }
import ./reading
import ./rules/treaties { Office, Treaty }

const finger_pixels: F32 = 13

pub var lens = Lens {}
pub var draft: Draft? = none
var pointers = gestures.Pointers.new()

live label_layout = LabelLayout(desk.world, @lens)
pub live labels = @label_layout.lettering()

// The map may move under a pointer that's resting, but a press keeps hold of its place on the map.
// It keeps hold of its label too, since a tag may go, and uncover a treaty.
type Spot = away | resting(on_screen: Vec2) | pressed(on_map: Vec2, label: Office?)

var spot = Spot.away
live reach = finger_pixels / @lens.scale()

pub live hovered = match @spot {
  :away => Target.nothing
  :resting(on_screen) => target_at(@lens.to_map(on_screen), label_at(@lens.to_map(on_screen)))
  :pressed(on_map, label) => target_at(on_map, label)
}

// A label lies over all else.
fn target_at(place: Vec2, label: Office?) -> Target {
  if label is some(office) { return :label(office) }
  hand.target_at(desk.world, place, finger: @reach)
}

fn label_at(place: Vec2) -> Office? {
  @labels.office_at(place * @lens.scale(), desk.world.post.held_by_office())
}

fn point(x: F64, y: F64) -> Vec2 { vec2(F32(x), F32(y)) }

fn place_of(event: PointerEvent) -> Vec2 { @lens.to_map(point(event.x, event.y)) }

pub fn press(event: PointerEvent) {
  @pointers.press(event)

  // A second finger begins a pinch, whatever the first was doing.
  let_go()
  if @pointers.count() == 1 { @spot = :pressed(place_of(event), label_at(place_of(event))) }
}

pub fn move(event: PointerEvent) {
  if @pointers.count() == 0 { @spot = :resting(point(event.x, event.y)) }
  motion = @pointers.move(event) else return

  // A label takes only clicks, so a drag begins at whatever is under it.
  if @spot is :pressed(on_map, some(_)) { @spot = :pressed(on_map, none) }
  if @hovered is :office(from) {
    @draft = Draft.reaching(place_of(event), from, desk.pen, desk.world)
  } else {
    let_go()
    move_lens(motion)
  }
}

// Ends a press, and signs any treaty that it has drawn. If it was a click, this returns its target.
pub fn lift(event: PointerEvent) -> Target? {
  clicked = if @pointers.lift(event) { some(@hovered) } else { none }
  if @draft?.treaty() is some(treaty) { desk.sign(treaty) }
  let_go()
  clicked
}

pub fn click(target: Target) {
  match target {
    :treaty(treaty) => desk.sign(Treaty { ..treaty, role: :stranger })
    :office(office) => {
      next = desk.world.followed.passed_on(office)
      desk.follow(next.from, next.to)
    }
    :label(office) => reading.open(office)
    :nothing => {}
  }
}

pub fn cancel(event: PointerEvent) {
  @pointers.cancel(event)
  let_go()
}

pub fn let_go() { (@spot, @draft) = (:away, none) }

// The buttons and fingers that are still down then do nothing, even as they lift.
pub fn forget_gestures() {
  @pointers = gestures.Pointers.new()
  let_go()
}

// ## The lens

pub fn resize(size: Vec2) {
  if size != @lens.size { @lens.size = size }
}

pub fn move_lens(motion: Motion) {
  to = point(motion.x, motion.y)
  @lens.drag(to - point(motion.dx, motion.dy), to, F32(motion.scale))
}

pub fn zoom(growth: F64) { @lens.drag(@lens.size / 2, @lens.size / 2, F32(growth)) }

pub fn show_whole_map() { @lens = Lens { size: @lens.size } }
