// The site's record: everything that the geologist has done and seen, and nothing that's still
// hidden in the mountain. The advice and her drawing are worked out from this.
//
// Throughout the program, a `section` is a position in the logbook's sections, which is also that
// of its marker. The record at that position is called `dug`.
import ./condition { Condition, find_worst }
import ./ground { Band, Ground, RoundLength, band_at, tunnel_length }
import ./marker { Marker, Reading }
import ./support { Remedy, Support }
import ./treatment { Treatment }

// One advance. Meters count from 0 at the portal, so the section has meters `from` to `to() - 1`.
pub data Section { from: Size, length: RoundLength, support: Support, finished_hour: Size }

pub fn Section.to(self) -> Int { @from + @length }

pub fn Section.has(self, meter: Int) -> Bool { @from <= meter < @to() }

pub data ProbeHole { from: Size, to: Size }

pub fn ProbeHole.has(self, meter: Int) -> Bool { @from <= meter < @to }

// `hour` is when the work began.
pub data Reinforcement { section: Size, remedy: Remedy, hour: Size }

// A section's strength in some hour, where `added` are its reinforcements. Each helps from the hour
// that it's begun.
pub fn Section.strength_at(self, added: [Reinforcement], hour: Int) -> Int {
  @support.strength + added.sum(one => if one.hour <= hour { one.remedy.strength } else { 0 })
}

// One finished treatment. Its meters are in order, and needn't be next to each other.
pub data TreatedGround { kind: Treatment, meters: List<Size>, finished_hour: Size }

pub fn TreatedGround.has(self, kind: Treatment, meter: Size) -> Bool {
  @kind == kind and @meters.has(meter)
}

pub type Logbook {
  pub readonly hour: Size = 0,
  pub readonly face: Size = 0,
  // Probes and rounds both start at the face, so the ground that's been seen has no gaps.
  pub readonly seen: List<Ground> = [],
  pub readonly holes: List<ProbeHole> = [],
  pub readonly sections: List<Section> = [],
  pub readonly markers: List<Marker> = [],
  pub readonly reinforcements: List<Reinforcement> = [],
  pub readonly treatments: List<TreatedGround> = [],
}
  // Each dug meter has exactly one initial support class, and no other meter has any.
  claim every meter: Int {
    @sections.count(dug => dug.has(meter)) == if 0 <= meter < @face { 1 } else { 0 }
  }
  // Nothing that's done later changes or drops the record of a section or of a reinforcement.
  claim every method { keeps_sections(old self, self) }
  claim every method { keeps_reinforcements(old self, self) }
  // Ground has been seen just where it was dug or probed.
  claim @face <= @seen.size <= tunnel_length
  claim every meter in @face..@seen.size {
    any hole in @holes { hole.has(meter) }
  }
  claim every hole in @holes { hole.to <= @seen.size }
  // Every section is watched, and every reinforcement belongs to one.
  claim @markers.size == @sections.size
  claim every added in @reinforcements { added.section < @sections.size }
  // A treatment has meters that were seen, and no meter gets the same one twice.
  claim every done in @treatments {
    not done.meters.is_empty() and every meter in done.meters { meter < @seen.size }
  }
  claim every kind: Treatment {
    every meter: Size { @treatments.count(done => done.has(kind, meter)) <= 1 }
  }
  // A treatment lasts, and none can change the ground of a section that's already dug.
  claim every method { keeps_treatments(old self, self) }
  claim every method { keeps_dug_ground(old self, self) }
  // No reading is dated ahead of the clock, which would put off its alarm.
  claim every marker in @markers { marker.latest().hour <= @hour }

spec fn keeps_sections(before: Logbook, after: Logbook) -> Bool {
  every section, dug in before.sections { after.sections.get(section) == dug }
}

spec fn keeps_reinforcements(before: Logbook, after: Logbook) -> Bool {
  every index, added in before.reinforcements { after.reinforcements.get(index) == added }
}

spec fn keeps_treatments(before: Logbook, after: Logbook) -> Bool {
  every index, done in before.treatments { after.treatments.get(index) == done }
}

spec fn keeps_dug_ground(before: Logbook, after: Logbook) -> Bool {
  every meter in 0..before.face { after.condition(meter) == before.condition(meter) }
}

pub fn Logbook.new() -> Logbook { Logbook {} }

pub fn Logbook.pass_hour(edit self) { @hour += 1 }

// `core` is the ground that a hole passed through, from the face on.
pub fn Logbook.record_probe(edit self, core: [Ground]) {
  require @face + core.size <= tunnel_length

  @holes.push(ProbeHole { from: @face, to: @face + core.size })
  note_ground(edit @seen, @face, core)
}

// `exposed` is the ground of each meter in the round.
pub fn Logbook.record_advance(edit self, exposed: [Ground], support: Support) {
  require 1 <= exposed.size <= ground.longest_round and @face + exposed.size <= tunnel_length
  claim @face == old @face + exposed.size
  claim @sections
    == old @sections
      + [Section { from: old @face, length: exposed.size, support, finished_hour: @hour }]

  @sections.push(Section { from: @face, length: exposed.size, support, finished_hour: @hour })
  @markers.push(Marker(@hour))
  note_ground(edit @seen, @face, exposed)
  @face += exposed.size
}

fn note_ground(edit seen: List<Ground>, face: Size, ahead: [Ground]) {
  already_seen = seen.size - face
  if ahead.size > already_seen { seen.extend(ahead[already_seen..]) }
}

pub fn Logbook.record_reading(edit self, section: Size, microns: Size) {
  @markers[section].record(Reading { hour: @hour, microns })
}

pub fn Logbook.record_reinforcement(edit self, section: Size, remedy: Remedy) {
  require section < @sections.size
  claim @sections == old @sections
  claim @reinforcements == old @reinforcements + [Reinforcement { section, remedy, hour: @hour }]

  @reinforcements.push(Reinforcement { section, remedy, hour: @hour })
}

pub fn Logbook.record_treatment(edit self, kind: Treatment) {
  require not @treatable(kind).is_empty()

  @treatments.push(TreatedGround { kind, meters: @treatable(kind), finished_hour: @hour })
}

pub fn Logbook.section_indexes(self) -> List<Size> {
  List.filled_by(@sections.size, section => section)
}

pub fn Logbook.meters_left(self) -> Size { tunnel_length - @face }

// The ground that has been probed but not yet dug.
pub fn Logbook.probed_ahead(self) -> [Ground] { @seen[@face..] }

// How many probed meters, from the face on, a treatment can get to.
pub fn Logbook.probed_reach(self, kind: Treatment) -> Size { min(kind.reach, @probed_ahead().size) }

// The meters that a treatment would treat, if it were ordered now.
pub fn Logbook.treatable(self, kind: Treatment) -> List<Size> {
  // They're all probed and undug, and none that the treatment suits and reaches is left out.
  claim every meter: Size {
    is_ahead = meter >= @face and any hole in @holes { hole.from <= meter < hole.to }
    is_wet = is_ahead and @seen[meter].is_wet and not @is_treated(:drain, meter)
    result.has(meter)
      == (is_ahead and match kind {
        :drain => meter < @face + 12 and is_wet
        :grout => meter < @face + 8 and not is_wet and not @is_treated(:grout, meter)
      })
  }

  var found = List<Size>()
  for meter in @face..@face + @probed_reach(kind) {
    invariant every other: Size {
      found.has(other) == (@face <= other < meter and @condition(other).can_take(kind))
    }

    if @condition(meter).can_take(kind) { found.push(meter) }
  }

  found
}

pub fn Logbook.is_treated(self, kind: Treatment, meter: Size) -> Bool {
  @treatments.any(done => done.has(kind, meter))
}

pub fn Logbook.condition(self, meter: Size) -> Condition {
  Condition {
    ground: @seen[meter],
    is_drained: @is_treated(:drain, meter),
    is_grouted: @is_treated(:grout, meter),
  }
}

pub fn Logbook.conditions(self, from: Size, to: Size) -> List<Condition> {
  List.filled_by(to - from, offset => @condition(from + offset))
}

// The meter that a section's walls go by.
pub fn Logbook.worst_meter(self, section: Size) -> Size {
  dug = @sections[section]
  dug.from + find_worst(@conditions(dug.from, dug.to()), dug.length)
}

// That meter's ground, as it was found.
pub fn Logbook.worst_ground(self, section: Size) -> Ground { @seen[@worst_meter(section)] }

// How hard a section's ground presses on its support, leaving out any squeeze.
pub fn Logbook.load(self, section: Size) -> Int {
  @condition(@worst_meter(section)).load(@sections[section].length)
}

// A round may cross a contact. Its walls then move with the band that has its worst ground.
pub fn Logbook.worst_band(self, section: Size) -> Band { band_at(@seen, @worst_meter(section)) }

pub fn Logbook.reinforcements_of(self, section: Size) -> List<Reinforcement> {
  @reinforcements.filter(added => added.section == section)
}

// A section's readings since its latest remedy was begun, or all of them if it has had none.
pub fn Logbook.readings_since_remedy(self, section: Size) -> [Reading] {
  began = @reinforcements_of(section).last()?.hour else 0
  readings = @markers[section].readings
  readings[readings.partition_point(reading => reading.hour < began)..]
}

pub fn Logbook.has_remedy(self, section: Size, remedy: Remedy) -> Bool {
  @reinforcements.any(added => added.section == section and added.remedy == remedy)
}

// A section's strength now.
pub fn Logbook.strength(self, section: Size) -> Int {
  @sections[section].strength_at(@reinforcements_of(section), @hour)
}

// How much more strength a section's ground calls for. It's negative if there's some to spare.
pub fn Logbook.shortfall(self, section: Size) -> Int { @load(section) - @strength(section) }

// People count sections from 1.
pub fn section_name(section: Size) -> Text { "S{section + 1}" }
