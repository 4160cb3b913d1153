// The isolation levels that a database may promise, and the kinds of anomaly that each forbids.
import error
import json { Json }
import url
import server/http
import ./checker { Kind }

// The weakest comes first.
pub type Isolation = read_committed | snapshot | serializable
pub Isolation is Json

// A request's `?isolation=`. Any other parameter is refused, since it may be a slip for that one.
pub data Promised { isolation: Isolation }

data Query is http.Query { isolation: Isolation = :serializable }

pub Promised is http.Input {
  source = :query

  fn read(request: http.Request, _name: Str) -> Promised {
    for parameter in url.parse_query(request.target().cut('?').1 else "") {
      if parameter.name != "isolation" {
        fail error.with_field(error.bad_request("isn't a parameter of this route"), parameter.name)
      }
    }

    Promised { isolation: request.any_sent().read<Query>().isolation }
  }
}

pub table forbids(isolation: Isolation, kind: Kind) -> Bool {
  _             | :aborted_read or :internal or :write_cycle or :circular_flow or :torn_read => true
  :snapshot     | :lost_update or :read_skew or :long_fork => true
  :serializable | _                                        => true
  _             | _                                        => false
}
