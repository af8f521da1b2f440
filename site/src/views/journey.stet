// The mail that's being followed: whose it is, which way it goes, and the treaty between its ends.
import icons { Icon }
import ../desk
import ../map/atlas { Pair }
import ../rules/treaties { Office, Role, Treaty, office_count }
import ../words

pub view Journey() {
  live pair = desk.world.followed
  live role = desk.world.post.treaties.role(@pair.from, @pair.to)

  <section aria-labelledby="journey">
    <h2 id="journey">"Follow the mail"</h2>
    <div class="ends">
      <Countries label="From" chosen={@pair.from} on.choose={desk.follow(value, @pair.to)}/>
      <button class="icon" aria-label="Swap" on.click={desk.follow(@pair.to, @pair.from)}>
        <Icon name={icons.arrow_left_right}/>
      </button>
      <Countries label="To" chosen={@pair.to} on.choose={desk.follow(@pair.from, value)}/>
    </div>
    <select aria-label="Their treaty" value={@role} on.change={desk.sign(treaty_of(@pair, value))}>
      for choice in Role.all {
        <option value={choice.name}>
          {words.terms(treaty_of(@pair, choice), desk.world.atlas)}
        </option>
      }
    </select>
    <p class="verdict" class.stranded={desk.world.followed_path() is none}>
      {words.verdict(desk.world)}
    </p>
    <p class="stops">{words.stops(desk.world)}</p>
    <p class="aside reason">{words.reason(desk.world)}</p>
  </section>
}

fn treaty_of(pair: Pair, role: Role) -> Treaty {
  Treaty { first: pair.from, second: pair.to, role }
}

view Countries(label: Str, chosen: Office, on.choose: Office) {
  live offices = List<Office>
    .filled_by(office_count, office => office)
    .sorted_by(office => desk.world.atlas.name(office))

  <select aria-label={label} value={chosen} on.change={on.choose(value)}>
    for office in @offices {
      <option value="{office}">{desk.world.atlas.name(office)}</option>
    }
  </select>
}
