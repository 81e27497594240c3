// Finds the cheapest kit for any link. direct_search.stet and relay_search.stet each propose kits
// for one kind of link, and the verdict has the last word.
import ./direct_search
import ./mast_heights { leaves_every_day }
import ./plan { Plan }
import ./refit { is_refit_of }
import ./relay_search
import ./verdict { assess, headroom }

// The same site with the cheapest approved kit that isn't tight, among heights in whole half
// metres. If they're all tight, it has the cheapest of those.
pub fn cheapest(plan: Plan) -> Plan? {
  claim if result is some(found) { is_refit_of(plan, found) }

  if cheapest_leaving(plan, headroom) is some(found) { return found }
  cheapest_leaving(plan, 0)
}

// The cheapest approved kit that has `room` to spare on every day.
fn cheapest_leaving(plan: Plan, room: Int) -> Plan? {
  claim if result is some(found) { is_refit_of(plan, found) and leaves_every_day(found, room) }

  relay = plan.relay else return direct_search.cheapest_direct(plan, room)
  relay_search.cheapest_relayed(plan, relay, room)
}

// Whether a kit that the search found should replace the technician's own.
pub fn is_better(found: Plan, own: Plan) -> Bool {
  // Not tight beats tight, and after that cheaper beats dearer.
  claim match (assess(own).is_approved(), assess(own).is_tight(), assess(found).is_tight()) {
    (false, _, _) | (true, true, false) => result
    (true, false, true) => not result
    else => result == (found.price() < own.price())
  }

  mine = assess(own)
  not mine.is_approved()
    or (assess(found).is_tight(), found.price()) < (mine.is_tight(), own.price())
}

// What must never happen to the technician: the search gives up, or settles for a tight kit, when
// some other kit would have done. That kit can have any parts and any heights.
pub proof fn search_misses_nothing(plan: Plan, rival: Plan) {
  require is_refit_of(plan, rival)

  claim cheapest(plan) is not none
  claim if leaves_every_day(rival, 50) {
    cheapest(plan) is some(found) and leaves_every_day(found, 50) and not assess(found).is_tight()
  }

  verdict.clear_means_leaving_zero(rival.field, rival.oval(:office))
  verdict.clear_means_leaving_zero(rival.field, rival.oval(:bar))
  search_matches(plan, rival, 0)
  if leaves_every_day(rival, 50) {
    // Then the first search, for a kit with headroom, finds one.
    search_matches(plan, rival, 50)
    if cheapest(plan) is some(found) { verdict.tight_means_under_half_a_metre(found) }
  }
}

// If any kit works and leaves the room, the search for that kind of link finds one.
proof fn search_matches(plan: Plan, rival: Plan, room: Int) {
  require room >= 0 and is_refit_of(plan, rival) and leaves_every_day(rival, room)

  claim cheapest_leaving(plan, room) is not none

  match plan.relay {
    some(relay) => relay_search.relayed_search_matches(plan, relay, rival, room)
    none => direct_search.direct_search_matches(plan, rival, room)
  }
}
