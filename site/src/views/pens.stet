// The choice of which kind of treaty a drag will draw, which is also the key to the map.
import icons { Icon }
import ../desk
import ../rules/treaties { Role }

pub view Pens() {
  <section aria-labelledby="pens">
    <h2 id="pens">"Treaties"</h2>
    <div class="pens">
      <Pen role={:supplier} label="One pays"/>
      <Pen role={:equal} label="Equals"/>
      <button
        class="icon"
        aria-label="Undo"
        disabled={not desk.can_undo}
        on.click={desk.take_back()}
      >
        <Icon name={icons.undo_2}/>
      </button>
    </div>
    <p class="aside">
      "Drag from seal to seal, payer first, to sign one. Click a treaty to tear it up."
    </p>
  </section>
}

view Pen(role: Role, label: Str) {
  <button aria-pressed={desk.pen == role} on.click={desk.choose_pen(role)}>
    <span class="swatch" class.equal={role == :equal}></span>
    {label}
  </button>
}
