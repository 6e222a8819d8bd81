// How things stand, with a preview of what the chosen remark would change.
import icons { Icon }
import ./game
import ./layer { Layer, max_comfort, outward }
import ./saved_names
import ./standing { Needs, Standing, max_nerve }
import ./wording { voice_name }

// A run of a gauge's cells, from `first` to `last`, and the layer that they lead to.
data Zone { first: Int, last: Int, layer: Layer? = none }

fn comfort_zones() -> List<Zone> {
  outward.map(layer => {
    (first, last) = layer.comfort_span()
    Zone { first, last, layer }
  })
}

fn weight_zones(needs: Needs) -> List<Zone> {
  [
    Zone { first: 1, last: needs.pantry, layer: :pantry },
    Zone { first: needs.pantry + 1, last: needs.wood, layer: :wood },
    Zone { first: needs.wood + 1, last: needs.room, layer: :room },
  ]
}

pub view Meters() {
  live now = game.shown.now
  live next = game.forecast?.after else @now

  <section class="meters" aria-label="How things stand">
    <AdmissionSteps now={@now}/>
    <ComfortGauge value={@now.comfort} next={@next.comfort}/>
    <Gauge
      label="Sunk in"
      icon={icons.anchor}
      value={@now.sunk_in}
      next={@next.sunk_in}
      most={@now.needs.room}
      zones={weight_zones(@now.needs)}
    />
    <Gauge
      label="Her nerve"
      icon={icons.flame}
      value={@now.nerve}
      next={@next.nerve}
      most={max_nerve}
      zones={[Zone { first: 1, last: max_nerve }]}
    />
  </section>
}

pub view ComfortGauge(value: Int, next: Int) {
  <Gauge
    label="His comfort"
    icon={icons.heart}
    value={value}
    next={next}
    most={max_comfort}
    zones={comfort_zones()}
  />
}

view AdmissionSteps(now: Standing) {
  <div class="heading">
    <h2>"Carry his admission outward"</h2>
    <span class="time">"{now.turns_left.with_noun("remark", "remarks")} until midnight"</span>
  </div>
  <ol class="steps">
    for layer in outward {
      is_made = now.has_admitted_in(layer)
      <li
        data-layer={layer.name}
        class.made={is_made}
        class.named={saved_names.current.has_named(:father, layer)}
        aria-current={if not is_made and now.next_layer() == layer { "step" } else { none }}
      >
        if is_made {
          <Icon name={icons.check} role="img" aria-label="Admitted"/>
        }
        {voice_name(:father, layer, saved_names.current)}
      </li>
    }
  </ol>
  if not now.is_over() {
    <p class="advice">{wording.advice(now, saved_names.current)}</p>
  }
}

view Gauge(label: Str, icon: icons.Drawing, value: Int, next: Int, most: Int, zones: [Zone]) {
  <div class="gauge">
    <span class="label"><Icon name={icon}/>{label}</span>
    <div
      class="zones"
      role="meter"
      aria-label={label}
      aria-valuemin="0"
      aria-valuemax={most}
      aria-valuenow={value}
    >
      for i, zone in zones key i {
        <div
          class="zone"
          data-layer={zone.layer?.name}
          style.flex-grow={zone.last - zone.first + 1}
        >
          for cell in zone.first..=zone.last {
            <span
              class="cell"
              class.full={cell <= value}
              class.gained={value < cell <= next}
              class.lost={next < cell <= value}
            ></span>
          }
          if zone.layer is some(layer) {
            <small class.named={saved_names.current.has_named(:father, layer)}>
              {voice_name(:father, layer, saved_names.current)}
            </small>
          }
        </div>
      }
    </div>
    <span class="figure">
      if next == value { "{value}" } else { "{value} → {next}" }
    </span>
  </div>
}
