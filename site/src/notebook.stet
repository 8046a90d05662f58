// What the browser remembers between visits. Plates and streets are known by their keys.
import json { Json }
import storage
import ./folio { Folio }
import ./rules/dancers { Dancer }
import ./rules/grid { Direction }
import ./rules/procession { Procession }

// Only a route's steps are saved. They're taken again when it's read, so the rules apply to them.
data Notes {
  bookmark: Text = "",
  routes: Map<Text, List<Text>> = Map(),
  // A route that has no entry here is the usual leader's.
  leaders: Map<Text, Text> = Map(),
  best_beats: Map<Text, Int> = Map(),
}

Notes is Json

live notes = storage.slot("low-wires", Notes {})

pub fn bookmark() -> Folio { Folio.from_key(@notes.value.bookmark) else :plate(0) }

pub fn route(folio: Folio) -> List<Direction> {
  names = @notes.value.routes.get(folio.key()) else return []
  names.filter_map(name => Direction.from_name(name))
}

pub fn leader(folio: Folio) -> Dancer? {
  Dancer.from_name(try @notes.value.leaders.get(folio.key()))
}

// The earliest beat on which the player has finished a plate, with its usual leader.
pub fn best_beat(folio: Folio) -> Int? { @notes.value.best_beats.get(folio.key()) }

pub fn move_bookmark(folio: Folio) { @notes.change(it => it.bookmark = folio.key()) }

pub fn record(folio: Folio, procession: Procession, usual_leader: Dancer) {
  @notes.change(it => it.record(folio.key(), procession, usual_leader))
}

fn Notes.record(edit self, key: Str, procession: Procession, usual_leader: Dancer) {
  // Playing one street or plate never changes what's saved for another.
  claim every other: Text {
    if other != key {
      @routes.get(other) == (old @routes).get(other)
        and @leaders.get(other) == (old @leaders).get(other)
        and @best_beats.get(other) == (old @best_beats).get(other)
    }
  }

  // A finish is never forgotten, or replaced by a slower one.
  claim if (old @best_beats).get(key) is some(best) {
    @best_beats.get(key) is some(now) and now <= best
  }

  // Dancing with another leader never changes a finish, or adds one.
  claim if procession.leader() != usual_leader { identical(@best_beats, old @best_beats) }

  // A route is never left under the leader of an earlier one.
  claim (@leaders.get(key) else usual_leader.name) == procession.leader().name

  @routes[key] = procession.route().map(direction => Text(direction.name))
  if procession.leader() != usual_leader {
    @leaders[key] = procession.leader().name
    return
  }

  _ = @leaders.swap_remove(key)
  if procession.has_arrived() {
    @best_beats[key] = min(procession.beat(), @best_beats.get(key) else procession.beat())
  }
}
