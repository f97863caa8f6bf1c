// Locks a store, opens it and publishes its changes. Commands that change it take turns, and don't
// wait for those that read it.
part of store

// Creates an empty store, unless the folder has a store already.
pub fn create(folder: Path) {
  io.make_folders(folder)
  _lock = io.lock(folder)
  names = io.list_names(folder).filter(name => not file_trees.is_unfinished(name))
  if names.has(manifest.file_name) {
    Manifest.load(folder).save(folder)  // An interrupted run may not have made it durable.
  } else if names.is_empty() {
    Manifest {}.save(folder)
  } else {
    fail Refusal.folder_in_use
  }
}

// Answers a question about the store as it was at one moment. `ask` may be called twice.
//
// Published bytes never change, so this needs no lock, and readers that overlap can't keep a change
// waiting. But a seal or a merge may remove a file before it has been opened, and then this starts
// again with changes kept out.
pub fn read<T: Owned, E>(folder: Path, ask: fn(Store) -> T fails E | io.Error) -> T {
  check_exists(folder)
  ask(open(folder)) catch io.Error { reason: :missing, .. } {
    _lock = io.lock(folder, shared: true)
    ask(open(folder))
  }
}

// Publishes all that `make` does to the store, or nothing if it fails.
pub fn change<T: Owned, E>(folder: Path, make: fn(edit Store) -> T fails E) -> T {
  claim if succeeds { Manifest.save returned _ }

  // Files are only cleared away by a manifest that's durable, and that nothing may have replaced.
  claim before remove_unused(_, current) {
    if Manifest.save called {
      last Manifest.save(saved, _) returned _ and identical(saved, current)
    } else {
      io.sync_parent returned _
        and last Manifest.load returned loaded
        and identical(loaded, current)
    }
  }

  check_exists(folder)
  _lock = io.lock(folder)
  var store = open(folder)

  // This may be repeating a command that was interrupted before its manifest was durable. Even a
  // refusal tells the user what the store holds, so a power cut mustn't take that back.
  io.sync_parent(path_in(folder, manifest.file_name))

  // A seal or a merge that stops part way may have filled the disk. If it fails, its files are
  // removed at once, and if it's killed, the next change removes them.
  published = copy store.manifest
  remove_unused(folder, published)
  outcome = make(edit store) catch failure {
    remove_unused(folder, published)
    fail failure
  }

  store.manifest.save(folder)
  remove_unused(folder, store.manifest)
  outcome
}

// This doesn't fail the change, which may have been made already. The next one will try again.
fn remove_unused(folder: Path, current: Manifest) {
  claim before io.remove(path, _) {
    any Manifest.is_unused(_, name) returned _ {
      path == path_in(folder, name) and not current.needs(name)
    }
  }

  {
    for name in io.list_names(folder) {
      if current.is_unused(name) { io.remove(path_in(folder, name)) }
    }
  } catch e {
    io.print_error("movegraph: couldn't remove an unused file: {e}")
  }
}

fn path_in(folder: Path, name: Str) -> Path { "{folder}/{name}" }

fn check_exists(folder: Path) {
  if not io.exists(path_in(folder, manifest.file_name)) { fail Refusal.no_store }
}

fn open(folder: Path) -> Store {
  current = Manifest.load(folder)
  Store { folder, logged: current.log.replay(folder), manifest: current }
}
