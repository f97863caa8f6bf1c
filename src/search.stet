// Traces contacts in date order, reading a property's movements only when the trace reaches it.
import ./backlog { Backlog }
import ./contacts { Contacts }
import ./frontier { Frontier, is_real }
import ./movement { Movement }
import ./query { Query }

// `read` returns the movements that have the given property at their near end, in any order. It's
// called at most once for each property.
pub fn find_contacts<E>(query: Query, read: fn(Str) -> List<Movement> fails E) -> Contacts {
  claim if succeeds { result.query == query }

  var frontier = Frontier(query), backlog = Backlog(query)
  backlog.add(query.farm, read(query.farm))
  match query.direction {
    :forward => spread(edit frontier, edit backlog, query.window.first, read)

    // Let in the farm's arrivals a day at a time, earliest first. A property's contact is then the
    // day that first brings it within reach.
    :backward => while backlog.last(query.farm)?.arrived is some(day) {
      invariant frontier.found.query == query and backlog.query == query

      spread(edit frontier, edit backlog, -day, read)
    }
  }

  frontier.into_contacts()
}

// Visits the farm at `time`, and then everything that this brings within reach.
fn spread<E>(
  edit frontier: Frontier,
  edit backlog: Backlog,
  time: Int,
  read: fn(Str) -> List<Movement> fails E,
) {
  proved require frontier.found.query == backlog.query
  claim backlog.query == old backlog.query and frontier.found.query == backlog.query

  frontier.plan_farm_visit(time)
  while frontier.next_visit() is some(visit) {
    invariant backlog.query == old backlog.query and frontier.found.query == backlog.query

    property = copy frontier.property_of(visit)
    if not backlog.has_read(property) { backlog.add(property, read(property)) }
    for movement in take backlog.take_due(property, visit.time) {
      invariant frontier.found.query == backlog.query
      invariant is_real(frontier.found, visit) and frontier.property_of(visit) == property

      frontier.follow(movement, visit)
    }
  }
}
