// The mail that's being followed: whose it is, which way it goes, and the treaty between its ends.
import icons { Icon }
import ../desk
import ../reading
import ../rules/pairs { Pair }
import ../rules/treaties { Office, Role, Treaty }
import ../sieve
import ../words { Piece }

pub view Journey() {
  live pair = desk.world.followed
  live role = desk.world.post.treaties.role(@pair.from, @pair.to)

  <section aria-labelledby="journey">
    <h2 id="journey">"Follow the mail"</h2>
    <div class="ends">
      <Countries
        label="From"
        chosen={@pair.from}
        other={@pair.to}
        on.choose={desk.follow(value.0, value.1)}
      />
      <button class="icon" aria-label="Swap" on.click={desk.follow(@pair.to, @pair.from)}>
        <Icon name={icons.arrow_left_right}/>
      </button>
      <Countries
        label="To"
        chosen={@pair.to}
        other={@pair.from}
        on.choose={desk.follow(value.1, value.0)}
      />
    </div>
    <select aria-label="Their treaty" value={@role} on.change={desk.sign(treaty_of(@pair, value))}>
      for choice in Role.all {
        <option value={choice.name}>
          {words.terms(treaty_of(@pair, choice), desk.world.atlas)}
        </option>
      }
    </select>
    <label class="sieve">
      <input type="checkbox" role="switch" checked={sieve.is_on} on.change={sieve.set(checked)}/>
      "Only this mail"
    </label>
    <p class="verdict" class.stranded={desk.world.followed_path() is none}>
      {words.verdict(desk.world)}
    </p>
    <p class="stops"><Sentence pieces={words.stops(desk.world)}/></p>
    <p class="aside reason"><Sentence pieces={words.reason(desk.world)}/></p>
    <p class="aside purse">{words.purse(desk.world, @pair.from)}</p>
  </section>
}

view Sentence(pieces: List<Piece>) {
  for i, piece in pieces key i {
    match piece {
      :plain(text) => "{text}"
      :country(office) => <button
        class="link"
        title="Open its route book"
        on.click={reading.open(office)}
      >
        {desk.world.atlas.name(office)}
      </button>
    }
  }
}

fn treaty_of(pair: Pair, role: Role) -> Treaty {
  Treaty { first: pair.from, second: pair.to, role }
}

// The list for one end of the mail. `on.choose` gets this end and then the other.
view Countries(label: Str, chosen: Office, other: Office, on.choose: (Office, Office)) {
  // To choose the other end's country swaps the two. But an arrow key chooses each one that it
  // passes, so the country is given back if this list moves on before it loses the focus. `swapped`
  // is the mail as such a swap left it.
  var swapped: (Int, Pair)? = none
  live mail = (desk.world.page, desk.world.followed)
  live offices = desk.world.atlas.offices_by_name()

  // A tap on the map, for one, changes the mail and leaves the focus here.
  task forget_an_outdated_swap {
    run while @swapped is not none and @swapped != @mail

    @swapped = none
  }

  fn choose(office: Office) {
    kept = if @swapped is none { other } else { chosen }
    on.choose((office, kept))
    @swapped = if office == kept { @mail } else { none }
  }

  <select aria-label={label} value={chosen} on.change={choose(value)} on.blur={@swapped = none}>
    for office in @offices {
      <option value="{office}">{desk.world.atlas.name(office)}</option>
    }
  </select>
}
