// The mountain as it really is, which is only drawn once the drive is over.
import ./ground { bands_of }
import ./mountain { Mountain }
import ./scene

pub view TrueRock(mountain: Mountain) {
  live structure = scene.true_structure(mountain.number)
  live bands = bands_of(mountain.truth)

  <g class="truth">
    for band in @bands key band.from {
      outline = scene.outline(band, @structure)
      <g class="true-band" data-rock={band.ground.rock}>
        <polygon class="color" points={outline}/>
        <polygon class="grain" points={outline}/>
        if band.ground.is_wet { <polygon class="water" points={outline}/> }
      </g>
    }
    for band in @bands key band.from {
      <text x={scene.label_x(band, @structure)} y={scene.label_y}>
        if band == mountain.squeezing { "Squeezing schist" } else { "{band.ground.rock.label}" }
      </text>
    }
  </g>
}
