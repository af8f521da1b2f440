// The page's state, and the things that the player can do to it.
import shading { Vec2, vec2 }
import extra/gestures
import extra/undo { History }
import widgets/toasts
import ./commemoratives { Commemorative }
import ./hand { Draft, Target }
import ./lens { Lens }
import ./map/atlas { Pair }
import ./rules/treaties { Office, Role, Treaties, Treaty }
import ./world { World }

pub var world = World(1)
pub var lens = Lens {}
pub var hovered = Target.nothing
pub var draft: Draft? = none
pub var pen = Role.supplier
pub var collected = Set<Commemorative>()
var is_players_doing = false  // What the diplomats bring about earns nothing.
var pointers = gestures.Pointers.new()
var history = History<Treaties>.new()

pub live can_undo = @history.can_undo()

pub fn resize(size: Vec2) {
  if size != @lens.size { @lens.size = size }
}

pub fn step() {
  @world.step()
  if @is_players_doing and @world.ticks % 20 == 0 { award_commemoratives() }
}

fn award_commemoratives() {
  for issue in Commemorative.all {
    if @collected.has(issue) or not issue.is_earned(@world) { continue }
    @collected.add(issue)
    toasts.show("A new stamp for the album: {issue.title}")
  }
}

// The diplomats stand aside as soon as the player does anything, and come back when they're asked.
pub fn set_diplomats(are_wanted: Bool) {
  @world.has_diplomats = are_wanted
  if are_wanted { @is_players_doing = false }
}

// To choose one country for both ends swaps them.
pub fn follow(from: Office, to: Office) {
  set_diplomats(false)
  @world.followed = if from == to { @world.followed.reversed() } else { Pair { from, to } }
}

// ## Treaties

pub fn choose_pen(role: Role) { @pen = role }

// Replaces any treaty that the two have. A treaty of strangers tears it up.
pub fn sign(treaty: Treaty) {
  if @world.post.treaties.role(treaty.first, treaty.second) == treaty.role { return }
  @history.record(@world.post.treaties)
  adopt(@world.post.treaties.amended(treaty))
}

pub fn take_back() {
  var treaties = @world.post.treaties
  if @history.undo(edit treaties) { adopt(treaties) }
}

fn adopt(take treaties: Treaties) {
  set_diplomats(false)
  @is_players_doing = true
  @world.adopt(treaties)
}

// ## The pointer

fn place_of(event: PointerEvent) -> Vec2 { @lens.to_map(vec2(F32(event.x), F32(event.y))) }

pub fn press(event: PointerEvent) {
  if event.button != 0 { return }
  @pointers.press(event)
  @hovered = hand.target_at(@world, place_of(event))
  @draft = none
}

// While a pointer is down, `hovered` stays what it first pressed on.
pub fn move(event: PointerEvent) {
  if @pointers.count() == 0 { @hovered = hand.target_at(@world, place_of(event)) }
  motion = @pointers.move(event) else return
  if motion.pointer_count == 1 and @hovered is :office(from) {
    var drawn = Draft { from, role: @pen, tip: place_of(event) }
    drawn.reach(@world, place_of(event))
    @draft = drawn
  }
}

pub fn lift(event: PointerEvent) {
  is_tap = @pointers.lift(event)
  if @draft?.treaty() is some(treaty) { sign(treaty) }
  if is_tap and @hovered is :treaty(treaty) { sign(Treaty { ..treaty, role: :stranger }) }
  if is_tap and @hovered is :office(office) {
    next = @world.followed.passed_on(office)
    follow(next.from, next.to)
  }

  let_go()
}

pub fn cancel(event: PointerEvent) {
  @pointers.cancel(event)
  let_go()
}

pub fn let_go() { (@hovered, @draft) = (:nothing, none) }
