// The blocs that the pointer is on, which are picked out on the board and among the seats.
import ./analysis
import ./session

var lit_ids: List<Int> = []

pub live blocs = session.current.blocs.filter(bloc => @lit_ids.has(bloc.id))

pub fn is_on(id: Int) -> Bool { @lit_ids.has(id) }
pub fn shine(ids: [Int]) { @lit_ids = ids }
pub fn clear() { @lit_ids = [] }

// A change may take away what's under the pointer, which is then never heard to leave it.
task clear_at_each_change {
  restart on session.current, analysis.basis

  clear()
}
