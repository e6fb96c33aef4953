// A call is her arrival at the room that she's invited to. Its count of flights may earn a star.
import ./solving
import ./stairs { Place }
import ./tries { Try }
import ./wing { Wing }

// An invitation that she has answered, with the flights that it took and the fewest that would do.
// `best` is the lowest count of this call and her finished tries.
pub data Call { room: Place, flights: Int, fewest: Int, best: Int }

// The invitation that she's answering, counted from 0, with the flights that it has taken so far.
pub data Errand { number: Size, room: Place, flights: Int, fewest: Int }

pub fn Call.is_shortest(self) -> Bool { @flights == @fewest }

pub fn Call.has_star(self) -> Bool { @best == @fewest }

pub spec fn flights_in(calls: [Call]) -> Int { calls.sum(it => it.flights) }

// Where she was when she got the invitation with this number.
pub spec fn setting_out(wing: Wing, calls: [Call], number: Int) -> Place {
  if 0 < number <= calls.size { calls[number - 1].room } else { wing.entrance() }
}

// Each call is judged against the shortest way there from the one before.
pub spec fn are_judged_fairly(wing: Wing, calls: [Call]) -> Bool {
  every i, call in calls {
    solving.has_route(wing, setting_out(wing, calls, i), call.room, call.flights)
      and solving.is_fewest(wing, setting_out(wing, calls, i), call.room, call.fewest)
  }
}

// Each best count is that of a way that she has walked, from the invitation's start to its room.
pub spec fn have_earned_bests(wing: Wing, calls: [Call], ended: [Try]) -> Bool {
  every i, call in calls {
    call.best == call.flights
      or call.best < call.flights and any it in ended {
        it.number == i
          and it.route.size == call.best
          and wing.carries(it.route, setting_out(wing, calls, i), call.room)
      }
  }
}

// Whether the calls are as they should be after one more flight of a try at this errand. If that
// brings her to its host, her best count there may be lower, and nothing else changes.
pub spec fn is_scored(before: [Call], after: [Call], errand: Errand, has_arrived: Bool) -> Bool {
  after.size == before.size and every i, call in before {
    after[i]
      == if has_arrived and i == errand.number {
        Call { ..call, best: min(call.best, errand.flights + 1) }
      } else {
        call
      }
  }
}
