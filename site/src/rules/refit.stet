// A refit is the same site with other kit. This says what one may change, and has the choices of
// parts that both searches make.
import ./catalog { Antenna, Band, Cable, Mast, Radio }
import ./kit
import ./plan { Need, Plan }
import ./rig { MastHeight, Rig }
import ./verdict { works_on }

// How far each socket is from its mast is a fact of the site. With less, the cable wouldn't reach.
// So is the slack that's wanted there.
pub spec fn is_same_socket(rig: Rig, other: Rig) -> Bool {
  other.ground_run == rig.ground_run and other.slack == rig.slack
}

pub spec fn keeps_sockets(plan: Plan, rigs: (Rig, Rig)) -> Bool {
  is_same_socket(plan.office, rigs.0) and is_same_socket(plan.bar, rigs.1)
}

// Only the kit differs. The relay hasn't come, gone or moved, and nor has any socket. The slack
// is the same.
pub spec fn is_same_site(plan: Plan, other: Plan) -> Bool {
  other.relay?.position == plan.relay?.position
    and other.relay?.rig.ground_run == plan.relay?.rig.ground_run
    and other == Plan { ..plan, office: other.office, bar: other.bar, relay: other.relay }
    and keeps_sockets(plan, (other.office, other.bar))
}

// The same site with other kit, which works on every day.
pub spec fn is_refit_of(plan: Plan, found: Plan) -> Bool {
  is_same_site(plan, found) and every day in 0..plan.calendar.day_count { works_on(found, day) }
}

// The cheapest mast that reaches a height, with the cheapest cable that's long and fast enough.
pub fn cheapest_rig(now: Rig, need: Need, height: MastHeight) -> Rig? {
  claim if result is some(found) {
    is_same_socket(now, found) and found.height == height and found.cable.speed >= need
  }

  cables = Cable.all.filter(cable => cable.speed >= need)
  rigs = Mast.all.flat_map(mast => cables.filter_map(cable => {
    Rig.build(now.radio, now.antenna, mast, height, cable, now.ground_run, now.slack)
  }))

  rigs.min_by(kit.price_of)
}

pub proof fn rig_is_found(now: Rig, need: Need, like: Rig, height: MastHeight) {
  require is_same_socket(now, like) and like.cable.speed >= need
  require height <= like.highest()

  claim cheapest_rig(now, need, height) is not none
}

// The same mast and cable, with a radio on a band.
pub spec fn is_equipped(rig: Rig, other: Rig, band: Band) -> Bool {
  other == rig.carrying(other.radio, other.antenna) and other.radio.band == band
}

pub fn equipped(rig: Rig, band: Band) -> List<Rig> {
  claim every other in result { is_equipped(rig, other, band) }

  claim every radio: Radio {
    every antenna: Antenna {
      if radio.band == band { result.has(rig.carrying(radio, antenna)) }
    }
  }

  Radio.all
    .filter(radio => radio.band == band)
    .flat_map(radio => Antenna.all.map(antenna => rig.carrying(radio, antenna)))
}

// Two masts and cables, with each choice of radios and antennas on a band.
pub fn equipped_pairs(office: Rig, bar: Rig, band: Band) -> List<(Rig, Rig)> {
  claim every (near, far) in result {
    is_equipped(office, near, band) and is_equipped(bar, far, band)
  }

  claim every near in equipped(office, band) {
    every far in equipped(bar, band) { result.has((near, far)) }
  }

  pairs(equipped(office, band), equipped(bar, band))
}

// Each item of one list with each item of another.
pub fn pairs<T: Copy + Equal>(firsts: [T], seconds: [T]) -> List<(T, T)> {
  claim every (first, second) in result { firsts.has(first) and seconds.has(second) }
  claim every first in firsts {
    every second in seconds { result.has((first, second)) }
  }

  firsts.flat_map(first => seconds.map(second => (first, second)))
}
