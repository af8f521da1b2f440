// The page's state, and the things that the player can do to it.
import extra/undo { History }
import widgets/toasts
import ./album
import ./commemoratives { Commemorative }
import ./leaf { Leaf }
import ./pace { Pace }
import ./rules/pairs { Pair }
import ./rules/treaties { Office, Role, Treaties, Treaty }
import ./world { World }

pub var world = as_left(album.open())
pub var pace = Pace()
pub var pen = Role.supplier
var is_players_doing = false  // What the diplomats bring about earns nothing.
var history = History<Treaties>.new()

// All that the diplomats change in one stay is one step of Undo, which is recorded as they leave.
var before_stay = @world.post.treaties
live has_stay_changed_any = @world.has_diplomats and @world.post.treaties != @before_stay

pub live can_undo = @history.can_undo() or @has_stay_changed_any
pub live can_turn_back = @world.page > 1
pub live can_start_over = @world.post.treaties != @world.first_treaties

pub fn step() {
  if not @pace.step(edit @world) { return }
  if @is_players_doing and @world.ticks % 20 == 0 { award_commemoratives() }
}

pub fn toggle_pause() { @pace.toggle() }

pub fn stop_for_news(is_wanted: Bool) { @pace.stops_for_news = is_wanted }

fn as_left(page: Int) -> World { World(page, left: album.leaf(page)) }

// Only what's in the album lasts, and all else starts afresh.
pub fn turn_to(page: Int) {
  album.keep_bookmark(page)
  @world = as_left(page)
  @history.clear()
  @before_stay = @world.post.treaties
  @pace.resume()
  @is_players_doing = false
}

fn award_commemoratives() {
  for issue in Commemorative.all {
    if album.collected.has(issue) or not issue.is_earned(@world) { continue }
    album.collect(issue)
    toasts.show("A new stamp for the album: {issue.title}")
  }
}

// The diplomats stand aside when the player changes a treaty, presses Undo or chooses mail to
// follow, and come back when they're asked. A book, a pause or the other switches leave them in.
pub fn set_diplomats(are_wanted: Bool) {
  if @has_stay_changed_any { @history.record(@before_stay) }
  @before_stay = @world.post.treaties
  @world.has_diplomats = are_wanted
  if are_wanted { @is_players_doing = false }
}

// To choose one country for both ends swaps them.
pub fn follow(from: Office, to: Office) {
  set_diplomats(false)
  @world.followed = if from == to { @world.followed.reversed() } else { Pair { from, to } }
}

// ## Treaties

pub fn choose_pen(role: Role) { @pen = role }

// Replaces any treaty that the two have. A treaty of strangers tears it up.
pub fn sign(treaty: Treaty) {
  if @world.post.treaties.role(treaty.first, treaty.second) == treaty.role { return }
  change_to(@world.post.treaties.amended(treaty))
}

pub fn start_over() {
  if @can_start_over { change_to(@world.first_treaties) }
}

fn change_to(take treaties: Treaties) {
  set_diplomats(false)
  @history.record(@world.post.treaties)
  adopt(treaties)
}

pub fn take_back() {
  set_diplomats(false)
  var treaties = @world.post.treaties
  if @history.undo(edit treaties) { adopt(treaties) }
}

fn adopt(take treaties: Treaties) {
  claim after World.adopt(_, _) returned _ { album.keep_leaf called }
  claim before album.keep_leaf(_, leaf) {
    every a: Office {
      every b: Office { leaf.treaties().role(a, b) == treaties.role(a, b) }
    }
  }

  @is_players_doing = true
  @world.adopt(treaties)
  @pace.heed(@world.bulletin)
  album.keep_leaf(@world.page, Leaf(@world.post.treaties, @world.followed))
}
