// Renaming a switch or a route server. Filters go by those names, and a maintenance's filter can't
// be changed, so a rename is refused if it would take a member out of an audience.
import error
import server/db { Tx }
import server/tables { Shared }
import ./audience
import ./impact
import ./maintenances
import ./member_query
import ./overlap { Work }

// Changes the name of one row of T, or fails with 404 or 409.
//
// Only the name is judged, with the row's other fields as they were. An edit to those may shrink an
// audience and isn't refused, so a PUT has to call this first, and save them afterwards.
pub fn rename<T: Shared>(edit tx: Tx, id: Int, name: Str) {
  if error.found(tx.one<Text>("select name from {T.rows()} where id = {id}")) == name { return }

  before = filters_in_use(edit tx)
  tx.must_change("update {T.rows()} set name = {name} where id = {id}")

  var shrunk_ids = List<Int>()
  for filter in before { shrunk_ids.append(filter.shrunk_ids(edit tx)) }
  if shrunk_ids.min() is some(lowest) { fail maintenances.in_the_way(lowest) }
}

// The maintenances that are going ahead with this filter, and whom it picked when that was read.
data FilterInUse { expression: Text, works: List<Work>, member_ids: List<Int> }

fn filters_in_use(edit tx: Tx) -> List<FilterInUse> {
  by_filter = maintenances.all_going_ahead(edit tx).group_by(one => copy one.filter_expression)
  by_filter.map((expression, users) => FilterInUse {
    expression,
    works: users.map(one => one.work()),
    member_ids: picked_ids(edit tx, expression),
  })
}

fn picked_ids(edit tx: Tx, expression: Str) -> List<Int> {
  member_query.picked(edit tx, expression, none).map(member => member.id.value)
}

// The ids of its maintenances whose own gear affects a member that it no longer picks. An id may be
// repeated. A name has no bearing on whom gear affects, so those members were in the audience.
fn FilterInUse.shrunk_ids(self, edit tx: Tx) -> List<Int> {
  picked_now = Set.of(picked_ids(edit tx, @expression))
  dropped = @member_ids.filter(id => not picked_now.has(id))

  var ids = List<Int>()
  for batch in dropped.chunks(audience.batch_size_with(@works)) {
    networks = audience.networks_of(edit tx, batch)
    for work in @works {
      if networks.any((_, network) => impact.assess(work.gear, network) is not none) {
        ids.push(work.id)
      }
    }
  }

  ids
}
