// Which tasks need which. This is kept apart from the tasks, so that a link's thousands of needs
// aren't saved again each time that one of them publishes.
import server/store
import ./names { Name }
import ./state { TaskKey }

pub type Needs {
  // The names of the build, of the need and of the task that needs it. There's no index, since that
  // would make dropping a large build several times slower.
  pairs: store.Table<(Name, Name, Name), ()> = store.Table(),
}

pub Needs is store.Tables

pub fn Needs.new() -> Needs { Needs {} }

pub fn Needs.size(self) -> Size { @pairs.size() }

// Says that this task needs the one of that name in its build.
pub spec fn Needs.holds(self, key: TaskKey, need: Name) -> Bool {
  @pairs.row((key.0, need, key.1)) is not none
}

pub fn Needs.has(self, key: TaskKey, need: Name) -> Bool { @pairs.has((key.0, need, key.1)) }

// The names of the tasks that need this one.
pub fn Needs.dependents_of(self, key: TaskKey) -> List<Name> {
  claim every name: Name { result.has(name) == @holds((key.0, name), key.1) }
  claim result.all_distinct(name => name)

  @pairs.all().under(key).keys().map(pair => pair.2)
}

pub fn Needs.add(edit self, key: TaskKey, needs: [Name]) {
  claim every other: TaskKey {
    every need: Name {
      @holds(other, need) == ((old self).holds(other, need) or (other == key and needs.has(need)))
    }
  }

  for need in needs { @pairs.insert((key.0, need, key.1), ()) }
}

// Removes up to `limit` of a build's needs. Returns true if that has shown that none is left.
pub fn Needs.drop_some(edit self, build: Name, limit: Int) -> Bool {
  claim every key: TaskKey {
    every need: Name {
      if key.0 == build {
        not (result and @holds(key, need))
      } else {
        @holds(key, need) == (old self).holds(key, need)
      }
    }
  }

  @pairs.remove_range(:under(build), limit).size < limit
}
