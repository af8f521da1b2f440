// One page of the album, and all that happens on it.
import ./map/atlas { Atlas }
import ./map/clearings { Clearing }
import ./map/founding { Founding }
import ./rules/post { Post }

pub type World {
  pub readonly page: Int,
  pub readonly atlas: Atlas,
  pub readonly clearings: List<Clearing>,
  pub readonly post: Post,
}

pub fn World.new(page: Int) -> World {
  Founding { atlas, treaties, .. } = Founding(page)
  World { page, clearings: clearings.find(atlas), atlas, post: Post(treaties) }
}
