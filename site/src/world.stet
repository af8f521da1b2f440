// One page of the album, and all that happens on it.
import ./map/atlas { Atlas }
import ./map/founding { Founding }
import ./rules/post { Post }

pub type World { pub readonly page: Int, pub readonly atlas: Atlas, pub readonly post: Post }

pub fn World.new(page: Int) -> World {
  Founding { atlas, treaties, .. } = Founding(page)
  World { page, atlas, post: Post(treaties) }
}
