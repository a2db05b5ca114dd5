// These tests break each rule in state_rules.stet on purpose, which the commands never do.
import ./attempt { Worker }
import ./farm { farm_running, farm_with }

// With this, a step of a DROP removes just one task.
const no_memory = Memory { limit: 0, in_use: 0 }

fn is_allowed(before: State, make_edit: fn(edit State)) -> Bool {
  var after = copy before, tx = saved_state.fake_tx("", Moment.epoch())
  make_edit(edit after)
  saved_state.run_rules(before, after, edit tx)
  tx.broken_rule is none
}

test "a task can't be removed, or started over once it has published, except with its build" {
  var farm = farm_with(["x", "y"])
  expect farm.send("NEXT w1 m1") == "RUN a1 app x"
  expect farm.send("PUBLISH a1 one") == "PUBLISHED"

  expect not is_allowed(farm.state, state => state.tasks.remove(("app", "y")))
  expect not is_allowed(farm.state, state => state.tasks.remove(("app", "x")))
  expect not is_allowed(farm.state, state => state.tasks.put(("app", "x"), Task("cc", 0)))
  spare = each(no_memory, memory.ample)
  expect is_allowed(farm.state, state => state.drop_build("app", spare) catch _ {
    panic("it exists")
  })
}

test "a build that's partly swept away can't come back" {
  var farm = farm_with(["x", "y"])
  farm.state.drop_build("app", no_memory)
  expect farm.state.tasks.size() == 1
  expect is_allowed(farm.state, state => state.sweep(no_memory))
  expect not is_allowed(farm.state, state => state.dropping = none)
  expect not is_allowed(farm.state, state => state.dropping = "lib")
}

fn duplicate(edit state: State, name: Name) {
  worker = Worker { name, machine: "spare" }
  state.edit_task(
    ("app", name),
    task => task.start_duplicate(AttemptId(name), worker, Moment.epoch()),
  )
}

test "a duplicate can't start beyond the budget, or while a task is waiting" {
  var farm = farm_running([5, 5])
  expect is_allowed(farm.state, state => duplicate(edit state, "t1"))
  expect not is_allowed(farm.state, state => {
    duplicate(edit state, "t1")
    duplicate(edit state, "t2")
  })

  expect farm.send("TASK app late cc") == "OK"
  expect not is_allowed(farm.state, state => duplicate(edit state, "t1"))
}

test "a budget can't be lowered below what's running" {
  var farm = farm_running([5, 5], budget: 3)
  for name in ["t1", "t2"] { duplicate(edit farm.state, Name(name)) }

  expect is_allowed(farm.state, state => state.builds.put("app", Build { budget: 2 }))
  expect not is_allowed(farm.state, state => state.builds.put("app", Build { budget: 1 }))
}

test "a task can't be left without its build, or added without one" {
  farm = farm_with(["x"])
  expect not is_allowed(farm.state, state => state.builds.remove("app"))
  expect not is_allowed(farm.state, state => state.tasks.put(("ap", "y"), Task("cc", 1)))
  expect is_allowed(farm.state, state => state.tasks.put(("app", "y"), Task("cc", 1)))
}
