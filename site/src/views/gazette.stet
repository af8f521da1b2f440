// The latest change to the treaties, and what it has done to the mail.
import ../desk
import ../words

pub view Gazette() {
  <div class="gazette">
    <p class="headline" role="status">{words.headline(desk.world)}</p>
    <div class="state" class.stopping={desk.pace.stops_for_news}>
      <p class="aside" class.stranded={desk.world.post.routes.stranded_pairs() > 0}>
        {words.state_of_the_post(desk.world)}
      </p>
      <div class="bulletin" role="status">
        if desk.pace.pause is some(:stop(bulletin)) { <span>{words.bulletin(bulletin)}</span> }
      </div>
    </div>
  </div>
}
