// Runs the search for a trace or an outbreak on the store's movements.
part of store

pub fn Store.trace(self, query: Query) -> Contacts {
  // The result is a search of the log, and of every segment that has days in the window.
  claim if succeeds {
    last trace_in(_, asked) returned found and asked == query and identical(found, result)
  }

  claim before trace_in(adjacency, _) {
    adjacency.is_of(@folder, @manifest.segments_within(query.window), @logged)
  }

  found = trace_in(@adjacency(query.direction, query.window), query)
  if found.chains.is_empty() { @check_known([query.farm]) }
  found
}

// Opens the movements that a trace of these days could use, by the end that it comes to first.
fn Store.adjacency(self, direction: Direction, window: Span) -> View {
  order: Order = if direction is :forward { :sender } else { :receiver }
  View.open(@folder, order, @manifest.segments_within(window), @logged)
}

fn trace_in(adjacency: View, query: Query) -> Contacts {
  proved require (adjacency.order, query.direction) is (:sender, :forward) | (:receiver, :backward)
  claim never uses files except [files.read]
  claim if succeeds {
    last search.find_contacts(asked) returned found and asked == query and identical(found, result)
  }

  // The search's own claims are relative to its answers. Each answer has all of the property's
  // movements that arrived in the window, and none that was withdrawn.
  claim before backlog.Backlog.add(_, property, answer) {
    every images: Images, movement: Movement {
      if adjacency.reads_from(images) {
        answer.has(movement)
          == (adjacency.is_live(images, movement) and query.leads_from(property, movement))
      }
    }
  }

  search.find_contacts(query, property => adjacency.find([property], query.window))
}

pub fn Store.trace_outbreak(self, asked: Outbreak) -> Exposures {
  // The result is a search of the log, and of every segment that has days within reach.
  claim if succeeds {
    last outbreak_in(_, searched) returned found
      and identical(searched, asked)
      and identical(found, result)
  }

  claim before outbreak_in(adjacency, _) {
    adjacency.is_of(@folder, @manifest.segments_within(asked.reach()), @logged)
  }

  found = outbreak_in(@adjacency(asked.direction, asked.reach()), asked)
  @check_known(found.idle_cases())
  found
}

fn outbreak_in(adjacency: View, asked: Outbreak) -> Exposures {
  proved require (adjacency.order, asked.direction) is (:sender, :forward) | (:receiver, :backward)
  claim never uses files except [files.read]
  claim if succeeds {
    last outbreak_search.find_exposures(searched) returned found
      and identical(searched, asked)
      and identical(found, result)
  }

  // Each answer has all of the property's movements that arrived within reach, and none that was
  // withdrawn.
  claim before junctions.Junctions.add(_, property, answer) {
    every images: Images, movement: Movement {
      if adjacency.reads_from(images) {
        answer.has(movement)
          == (adjacency.is_live(images, movement)
            and asked.direction.near(movement) == property
            and movement.arrived_within(asked.reach()))
      }
    }
  }

  reach = asked.reach()
  outbreak_search.find_exposures(asked, property => adjacency.find([property], reach))
}

// Refuses a name that no movement has, so that a typing mistake can't look like a farm that has had
// no contacts.
fn Store.check_known(self, take names: List<Name>) {
  for order in [Order.sender, :receiver] {
    if names.is_empty() { return }
    everything = @view(order)
    names.retain(name => everything.find([name], all_time).is_empty())
  }

  if names.first() is some(name) { fail Refusal.unknown_property(name) }
}
