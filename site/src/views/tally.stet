// Accounts for every letter that has been posted on this page.
import ../desk

pub view Tally() {
  live held = desk.world.post.held()

  <dl class="tally">
    <div><dt>"posted"</dt><dd>{desk.world.post.posted.with_commas()}</dd></div>
    <div><dt>"delivered"</dt><dd>{desk.world.post.delivered.with_commas()}</dd></div>
    <div><dt>"traveling"</dt><dd>{desk.world.post.traveling().with_commas()}</dd></div>
    <div class.stranded={@held > 0}><dt>"held"</dt><dd>{@held.with_commas()}</dd></div>
  </dl>
}
