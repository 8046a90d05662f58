// A new street is named in the query, which any host can serve. The plates share the plain address.
import router
import ./folio { Folio }

pub type Request = plain | street(Folio) | no_such_street

pub fn request() -> Request {
  key = router.query("street") else return :plain
  if Folio.from_key(key) is some(folio) and folio is :street(_, _) {
    :street(folio)
  } else {
    :no_such_street
  }
}

pub fn show(folio: Folio) {
  if folio is :street(_, _) {
    router.replace("/?street={folio.key()}")
  } else if request() != :plain {
    router.replace("/")
  }
}
