// The kinds of ground that the tunnel passes through. Loads are in points, on the same made-up
// scale as the strength of a support.

pub const tunnel_length = 120
pub const longest_round = 6

pub const water_load = 6
pub const load_per_extra_meter = 3
pub const full_squeeze = 8

// How many meters are dug in one advance.
pub type RoundLength = Int where 1 <= it <= longest_round

// From the strongest to the weakest. `span` is the longest round that doesn't loosen the rock.
pub table Rock | label: Str | noun: Str     | load: Int | span: RoundLength | is_weak: Bool {
  granite      | "Granite"  | "granite"     | 10        | 6                 | false
  gneiss       | "Gneiss"   | "gneiss"      | 20        | 4                 | false
  schist       | "Schist"   | "schist"      | 30        | 3                 | true
  fault        | "Fault"    | "fault gouge" | 40        | 2                 | true
}

// All that a probe, or a look at the face, can tell about one meter.
pub data Ground { rock: Rock, is_wet: Bool = false }

pub fn Ground.noun(self) -> Text {
  if @is_wet { "wet {@rock.noun}" } else { @rock.noun }
}

// Some dry schist presses harder than it looks, and no probe can tell which.
pub fn Ground.may_squeeze(self) -> Bool { @rock == :schist and not @is_wet }

// What squeezing ground has added to its load, this many hours after it was dug.
pub fn squeeze_after(hours: Int) -> Int { min(hours / 2, full_squeeze) }

// A run of the same ground, from meter `from` up to but not including `to`.
pub data Band { from: Size, to: Size, ground: Ground }

pub fn Band.has(self, meter: Int) -> Bool { @from <= meter < @to }

pub fn Band.thickness(self) -> Int { @to - @from }

pub fn bands_of(meters: [Ground]) -> List<Band> {
  var bands = List<Band>()
  for meter, ground in meters {
    if meter > 0 and meters[meter - 1] == ground {
      bands[bands.size - 1].to += 1
    } else {
      bands.push(Band { from: meter, to: meter + 1, ground })
    }
  }

  bands
}

pub fn band_at(meters: [Ground], meter: Size) -> Band {
  bands_of(meters).first_where(band => band.has(meter)) else panic("every meter is in a band")
}
