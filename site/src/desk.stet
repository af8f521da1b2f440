// The page's state, and the things that the player can do to it.
import extra/undo { History }
import widgets/toasts
import ./commemoratives { Commemorative }
import ./map/atlas { Pair }
import ./rules/treaties { Office, Role, Treaties, Treaty }
import ./world { World }

pub var world = World(1)
pub var is_paused = false
pub var pen = Role.supplier
pub var collected = Set<Commemorative>()
var is_players_doing = false  // What the diplomats bring about earns nothing.
var history = History<Treaties>.new()

pub live can_undo = @history.can_undo()

pub fn step() {
  if @is_paused { return }
  @world.step()
  if @is_players_doing and @world.ticks % 20 == 0 { award_commemoratives() }
}

pub fn toggle_pause() { @is_paused = not @is_paused }

// The commemoratives stay in the album, and all else starts afresh.
pub fn turn_page() {
  @world = World(@world.page + 1)
  @history.clear()
  (@is_paused, @is_players_doing) = (false, false)
}

fn award_commemoratives() {
  for issue in Commemorative.all {
    if @collected.has(issue) or not issue.is_earned(@world) { continue }
    @collected.add(issue)
    toasts.show("A new stamp for the album: {issue.title}")
  }
}

// The diplomats stand aside as soon as the player does anything, and come back when they're asked.
pub fn set_diplomats(are_wanted: Bool) {
  @world.has_diplomats = are_wanted
  if not are_wanted { return }

  // Undo would take back the diplomats' work along with the player's.
  @history.clear()
  @is_players_doing = false
}

// To choose one country for both ends swaps them.
pub fn follow(from: Office, to: Office) {
  set_diplomats(false)
  @world.followed = if from == to { @world.followed.reversed() } else { Pair { from, to } }
}

// ## Treaties

pub fn choose_pen(role: Role) { @pen = role }

// Replaces any treaty that the two have. A treaty of strangers tears it up.
pub fn sign(treaty: Treaty) {
  if @world.post.treaties.role(treaty.first, treaty.second) == treaty.role { return }
  @history.record(@world.post.treaties)
  adopt(@world.post.treaties.amended(treaty))
}

pub fn take_back() {
  var treaties = @world.post.treaties
  if @history.undo(edit treaties) { adopt(treaties) }
}

// A change ends a pause, since it takes time to show.
fn adopt(take treaties: Treaties) {
  set_diplomats(false)
  (@is_paused, @is_players_doing) = (false, true)
  @world.adopt(treaties)
}
