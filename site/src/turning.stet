// Which plate or street is open. The address and the saved bookmark are kept in step with it.
import ./address
import ./double_tap
import ./folio { Folio }
import ./game
import ./notebook

pub var folio = Folio.plate(0)
pub live scene = @folio.open()

task begin {
  request = address.request()
  if request is :street(named) {
    turn_to(named)
  } else {
    open(notebook.bookmark())
    if request == :no_such_street { game.report_no_such_street() }
  }
}

pub fn turn_to(wanted: Folio) {
  if wanted != @folio { open(wanted) }
  notebook.move_bookmark(wanted)
}

fn open(wanted: Folio) {
  @folio = wanted
  double_tap.guard_arrows()
  address.show(wanted)
  game.take_up_saved_route()
}
