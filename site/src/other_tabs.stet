// A move saves the whole route, so a tab that had fallen behind would erase another's steps.
import ./game
import ./notebook
import ./turning

// A file's tasks start after those of the files that it imports, so turning.stet has opened a plate
// or a street by the time that this first looks.
task keep_up {
  restart on notebook.route(turning.folio), notebook.leader(turning.folio)

  if not game.is_as_saved() { game.take_up_saved_route() }
}
