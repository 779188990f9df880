// The planned round as it would look from inside the tunnel.
import ./outlook { Meter }
import ./rock_patch { RockPatch }
import ./support { Support }

const arch = "M 36 112 V 74 a 30 30 0 0 1 60 0 V 112"

// How many bolts fan out on each side of the one in the crown.
table bolts_a_side(support: Support) -> Int {
  :spot_bolts => 1
  :shotcrete  => 2
  :girders    => 3
  :arches     => 5
}

pub view FacePicture(meter: Meter, support: Support) {
  live bolts = bolts_a_side(support)

  <svg
    class="face"
    viewBox="0 0 132 132"
    role="img"
    aria-label="{support.label} in {meter.evidence.name} {meter.ground.noun()}"
    data-support={support}
  >
    <RockPatch meter={meter} x={0} y={0} width={132} height={132}/>
    for step in -@bolts..=@bolts {
      <path
        class="bolt"
        d="M 66 44 v {-18 - 3 * @bolts}"
        transform="rotate({step * 120 / (@bolts + 1)} 66 74)"
      />
    }
    <path class="opening" d={arch}/>
    <path
      class="lining"
      d={if support == :arches { "{arch} q -30 12 -60 0 z" } else { arch }}
      stroke-width={3 * Int(support)}
    />
    <path class="rails" d="M 52 112 L 63 84 M 80 112 L 69 84"/>
    <circle class="lamp" cx="66" cy="62" r="2.5"/>
  </svg>
}
