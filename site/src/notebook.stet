// What the browser remembers between visits. Plates are known by their numerals.
import json { Json }
import storage
import ./rules/grid { Direction }
import ./rules/procession { Procession }

// Only a route's steps are saved. They're taken again when it's read, so the rules apply to them.
data Notes {
  bookmark: Text = "",
  routes: Map<Text, List<Text>> = Map(),
  best_beats: Map<Text, Int> = Map(),
}

Notes is Json

live notes = storage.slot("low-wires", Notes {})

pub fn bookmark() -> Text { @notes.value.bookmark }

pub fn route(numeral: Str) -> List<Direction> {
  names = @notes.value.routes.get(numeral) else return []
  names.filter_map(name => Direction.from_name(name))
}

// The earliest beat on which the player has finished a plate.
pub fn best_beat(numeral: Str) -> Int? { @notes.value.best_beats.get(numeral) }

pub fn move_bookmark(numeral: Str) { @notes.change(it => it.bookmark = numeral) }

pub fn record(numeral: Str, procession: Procession) {
  @notes.change(it => {
    it.routes[numeral] = procession.route().map(direction => Text(direction.name))
    if procession.has_arrived() {
      it.best_beats[numeral] =
        min(procession.beat(), it.best_beats.get(numeral) else procession.beat())
    }
  })
}
