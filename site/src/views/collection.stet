// The album's mounts. Each is empty until its commemorative is earned.
import icons { Drawing, Icon }
import ../album
import ../commemoratives { Commemorative }

table picture(issue: Commemorative) -> Drawing {
  :around_the_world => icons.earth
  :dead_letters     => icons.mail_x
  :for_the_money    => icons.coins
  :thrift           => icons.piggy_bank
  :express          => icons.rabbit
  :grand_tour       => icons.ship
}

pub view Collection() {
  var chosen: Commemorative? = none
  live shown = @chosen else Commemorative.all.first_where(issue => not album.collected.has(issue))

  <section aria-labelledby="collection">
    <h2 id="collection">"Commemoratives"</h2>
    <div class="mounts" on.pointerleave={if not event.touch { @chosen = none }}>
      for issue in Commemorative.all {
        is_collected = album.collected.has(issue)
        <button
          class="plain mount issue-{Int(issue)}"
          class.collected={is_collected}
          aria-label="{issue.title}, {if is_collected { "earned" } else { "not earned yet" }}"
          aria-current={@shown == issue}
          on.pointerenter={@chosen = issue}
          on.focus={@chosen = issue}
        >
          <span><Icon name={picture(issue)}/>{issue.title}</span>
        </button>
      }
    </div>
    <p class="aside goal" aria-live="polite">
      if @shown is some(issue) { "{issue.title}: {issue.goal}" } else { "The set is complete." }
    </p>
  </section>
}
