// The isolation levels that a database may promise, and the kinds of anomaly that each forbids.
import json { Json }
import server/http
import ./checker { Kind }

// The weakest comes first.
pub type Isolation = read_committed | snapshot | serializable
pub Isolation is Json

// A request's `?isolation=`.
pub data Promised is http.Query { isolation: Isolation = :serializable }

pub table forbids(isolation: Isolation, kind: Kind) -> Bool {
  _             | :aborted_read or :internal or :write_cycle or :circular_flow or :torn_read => true
  :snapshot     | :lost_update or :read_skew or :long_fork => true
  :serializable | _                                        => true
  _             | _                                        => false
}
