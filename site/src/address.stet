// A new street is named in the query, which any host can serve. The plates share the plain address.
import router
import ./folio { Folio }

pub type Request = plain | street(Folio) | no_such_street

// Where this tab keeps the key of what it's showing, to tell a reload from a link.
const last_shown = "low-wires-shown"

pub fn request() -> Request {
  key = router.query("street") else return :plain
  if Folio.from_key(key) is some(folio) and folio is :street(_, _) {
    :street(folio)
  } else {
    :no_such_street
  }
}

pub fn was_showing(folio: Folio) -> Bool { Storage.get(:session, last_shown) == folio.key() }

pub fn show(folio: Folio) {
  _ = Storage.set(:session, last_shown, folio.key())
  if folio is :street(_, _) {
    router.replace("/?street={folio.key()}")
  } else if request() != :plain {
    router.replace("/")
  }
}
