// A lane for each land, with its keyframes, when it's above the sea, and when it touches others.
import ../rules/lands { Land, LandId }
import ../rules/spells { Spell, spells_of }
import ../state/desk
import ../state/selection
import ../words
import ./axis { band_of }
import ./handle { Handle }

pub view Lanes() {
  <section class="lanes" aria-label="Lands">
    for id, land in desk.lands key id { <Lane id={id} land={land}/> }
  </section>
}

view Lane(id: LandId, land: Land) {
  live spells = spells_of(id, desk.eras)

  <div
    class="lane land-{land.color}"
    class.is-selected={selection.land == id}
    data-lane={land.name}
  >
    for i, spell in @spells key i { <Stripe spell={spell}/> }
    <Handle
      class="edge emergence"
      slider={:date(:emergence(id))}
      label="{land.name} emerges"
      tip="Emerges"
    />
    if land.sank is not none {
      <Handle
        class="edge sinking"
        slider={:date(:sinking(id))}
        label="{land.name} sinks"
        tip="Sinks"
      />
    }
    for index in 0..land.drift.keyframes.size {
      <Handle
        class="keyframe"
        slider={:keyframe(id, index)}
        label="Keyframe {index + 1} of {land.name}"
        tip="Keyframe"
      />
    }
    <button
      class="plain"
      aria-pressed={selection.land == id}
      on.click={selection.select(:land(id))}
    >
      <span>{land.name}</span>
    </button>
  </div>
}

view Stripe(spell: Spell) {
  live band = band_of(spell.oldest, spell.youngest)
  live names = words.both(spell.neighbors.map(id => desk.lands[id].name))
  live dates = desk.scale.range_label(spell.oldest, spell.youngest)

  <div
    class="spell"
    class.is-joined={spell.neighbors.size > 0}
    data-tip={
      if spell.neighbors.is_empty() { "Alone, {@dates}" } else { "Touches {@names}, {@dates}" }
    }
    style.left="{@band.0}%"
    style.width="{@band.1}%"
  ></div>
}
