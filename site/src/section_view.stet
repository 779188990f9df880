// The cross-section through the mountain.
import extra/zoomable { Zoom, Zoomable }
import ./creep { Trend }
import ./ground { Band, Ground, Rock, bands_of, tunnel_length }
import ./outlook { Meter }
import ./rock_patch { RockPatch }
import ./scene { x_of }
import ./scenery
import ./session
import ./support { Remedy }
import ./treatment { Treatment }
import ./truth_view { TrueRock }
import ./tunnel_view { Lamp, RemedySample, Tunnel }

const core_radius = 8
const phone_zoom = 3.0

pub view CrossSection() {
  var shows_truth = true

  <section class="panel cross-section" aria-label="Cross-section">
    <Drawing shows_truth={@shows_truth}/>
    if session.revealed is not none {
      <div class="segmented versions" role="group" aria-label="Which section to show">
        <button aria-pressed={not @shows_truth} on.click={@shows_truth = false}>
          "What you knew"
        </button>
        <button aria-pressed={@shows_truth} on.click={@shows_truth = true}>"The true rock"</button>
      </div>
    }
    <Legend/>
  </section>
}

view Drawing(shows_truth: Bool) {
  var zoom = Zoom()
  live skyline = scene.skyline(session.number)

  // A phone has no room for the whole mountain, so there the view stays close to the face.
  task follow_face {
    restart on session.book.face

    if session.ending is none and Window.matches_media("(max-width: 700px)") {
      @zoom = Zoom(scale: phone_zoom, x: F64(x_of(session.book.face)) / F64(scene.width))
    }
  }

  <div class="frame">
    <Zoomable label="Cross-section of the mountain" zoom={edit @zoom} most={5.0} fills={true}>
      <svg viewBox="0 0 {scene.width} {scene.height}">
        <scenery.Backdrop/>
        <clipPath id="mountain"><path d={@skyline}/></clipPath>
        <g clip-path="url(#mountain)">
          <LikelyRock/>
          if shows_truth and session.revealed is some(mountain) { <TrueRock mountain={mountain}/> }
        </g>
        <scenery.Snow skyline={@skyline}/>
        <SeenRock/>
        <Tunnel/>
        <TreatedMeters/>
        <Scale/>
      </svg>
    </Zoomable>
  </div>
}

// The whole mountain is drawn as inferred, even above and below the finished tunnel.
view LikelyRock() {
  live structure = scene.mapped_structure(session.number)
  live bands = bands_of(session.likely.map(meter => meter.ground))

  <g class="likely">
    for band in @bands key band.from {
      outline = scene.outline(band, @structure)
      <g class="band" data-rock={band.ground.rock} data-evidence="inferred">
        <polygon class="color" points={outline}/>
        <polygon class="hatching" points={outline}/>
        if band.ground.is_wet { <polygon class="water" points={outline}/> }
        if band.from > 0 {
          <polyline class="contact" points={scene.contact(band.from, @structure).join(" ")}/>
        }
      </g>
    }
    for band in @bands key band.from {
      <BandLabel band={band} structure={@structure} is_guess={band.from >= session.book.seen.size}/>
    }
  </g>
}

view BandLabel(band: Band, structure: scene.Structure, is_guess: Bool) {
  if band.thickness() >= 3 {
    <text class="band-label" x={scene.label_x(band, structure)} y={scene.label_y}>
      {band.ground.rock.label}
      if is_guess { "?" }
    </text>
  }
}

// Only the tunnel's own walls and the probe's core are drawn as known.
view SeenRock() {
  <g class="seen">
    for at, meter in session.likely key at {
      if meter.evidence == :inferred { continue }
      depth = if meter.evidence == :dug { scene.exposed_depth } else { core_radius }
      <g class="meter" style.animation-delay="{max(at - session.book.face, 0) * 30}ms">
        <RockPatch
          meter={meter}
          x={x_of(at)}
          y={scene.axis - depth}
          width={scene.pixels_per_meter}
          height={depth * 2}
        />
      </g>
    }
  </g>
  <rect
    class="core"
    x={x_of(session.book.face)}
    y={scene.axis - core_radius}
    width={session.book.probed_ahead().size * scene.pixels_per_meter}
    height={core_radius * 2}
  />
}

// Each kind of treatment has a row of marks, which hangs below the core or the tunnel's walls.
view TreatedMeters() {
  <g class="treated">
    for done in session.book.treatments key done.finished_hour {
      for meter in done.meters {
        depth = if meter < session.book.face { scene.exposed_depth } else { core_radius }
        y = scene.axis + depth + 5 + Int(done.kind) * scene.pixels_per_meter
        <g transform="translate({scene.middle_of(meter, meter + 1)} {y})">
          <TreatmentMark kind={done.kind}/>
        </g>
      }
    }
  </g>
}

// Each treatment has a sign as well as a color.
table sign(kind: Treatment) -> Str {
  :drain => "M -4.5 -3.5 H 4.5 V -1 H 2 V 4 H -2 V -1 H -4.5 z"
  :grout => "M 0 -4.5 L 4.5 0 L 0 4.5 L -4.5 0 z"
}

view TreatmentMark(kind: Treatment) {
  <path class="treatment" data-treatment={kind} d={sign(kind)}/>
}

view Scale() {
  for meter in 0..=tunnel_length by 10 {
    <path class="tick" d="M {x_of(meter)} {scene.base} v 5"/>
    <text class="distance" x={x_of(meter)} y={scene.base + 19}>"{meter} m"</text>
  }
}

view Legend() {
  <ul class="legend" aria-label="Legend">
    for rock in Rock.all {
      <Swatch meter={Meter { ground: Ground { rock }, evidence: :dug }} label={rock.label}/>
    }
    <Swatch
      meter={Meter { ground: Ground { rock: :gneiss, is_wet: true }, evidence: :dug }}
      label="Wet"
    />
    <Swatch
      meter={Meter { ground: Ground { rock: :schist }, evidence: :inferred }}
      label="Hatched rock is inferred"
    />
    for kind in Treatment.all {
      <li>
        <svg viewBox="-14 -6 28 12" aria-hidden="true">
          for x in [-9, 0, 9] {
            <g transform="translate({x} 0)"><TreatmentMark kind={kind}/></g>
          }
        </svg>
        {kind.done}
      </li>
    }
    for remedy in Remedy.all {
      <li class="tall"><RemedySample remedy={remedy}/>{remedy.label}</li>
    }
    for trend in Trend.all {
      <li>
        <svg viewBox="-7 -7 14 14" aria-hidden="true"><Lamp trend={trend}/></svg>{trend.label}
      </li>
    }
    <li>
      <svg viewBox="-9 -9 18 18" aria-hidden="true">
        <Lamp trend={:too_early} is_overdue={true}/>
      </svg>
      "Overdue"
    </li>
  </ul>
}

view Swatch(meter: Meter, label: Str) {
  <li>
    <svg viewBox="-9 -2 30 16" aria-hidden="true">
      <RockPatch meter={meter} x={-9} y={-2} width={30} height={16}/>
    </svg>
    {label}
  </li>
}
