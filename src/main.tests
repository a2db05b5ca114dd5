// These tests run the real main on a simulated network, disk and clock.
import sim
import tasks
import server/scenarios { move_clock, power_loss, set_disk_fault, start, wait, write_bytes }

with scenarios

fn with_server(scenario: fn()) {
  scenarios.run(main, settings: ["--listen", "127.0.0.1:8090"], scenario)
}

// Sends a request on the named connection, which stays open. Returns the reply, which is empty if
// there wasn't one.
fn send(connection: Str, request: Str) -> Text {
  write_bytes(connection, "{request}\n", 10s).bytes().utf8_lossy().trim_end()
}

fn open_build(task_names: [Str], budget: Int = 1) {
  expect send("driver", "BUILD app {budget}") == "OK"
  for name in task_names { expect send("driver", "TASK app {name} cc") == "OK" }
}

// Has a worker on this machine ask for work, and returns the id of its attempt at `task`.
fn start_attempt(machine: Str, task: Str, worker: Str = "") -> Text {
  reply = send(machine, "NEXT {if worker == "" { machine } else { worker }} {machine}")
  words = reply.words().list()
  expect words.size == 4 and words[0] == "RUN" and words[3] == task
  words[1]
}

test "a build survives a power failure" {
  with_server(() => {
    expect send("before", "BUILD app 2") == "OK"
    power_loss()
    start([])
    expect send("after", "BUILD app 3") == "ERR exists"
    expect send("after", "BUILD app 2") == "OK"
  })
}

test "a line that isn't a command closes the connection, and the lines after it aren't run" {
  with_server(() => {
    reply = write_bytes("stranger", "HELLO\nBUILD app 1\n", 1s)
    expect reply.bytes() == "ERR unknown\n"
    expect reply.is_closed()
    expect send("driver", "BUILD app 2") == "OK"
  })
}

test "a connection is closed with no reply if its first line looks like a web request" {
  with_server(() => {
    for line in ["BUILD b 0", "TASK b HTTP/2 cc"] { expect send("driver", line) == "OK" }

    expect send("driver", "STATUS b HTTP/2") == "OK waiting"
    for n, line in ["STATUS b HTTP/2", "GET / HTTP/1.1"] {
      reply = write_bytes("stranger{n}", "{line}\n", 1s)
      expect reply.bytes().is_empty() and reply.is_closed()
    }
  })
}

test "a line may end in CR LF, and one that's too long is refused" {
  with_server(() => {
    expect send("driver", "BUILD app 2\r") == "OK"
    expect send("driver", "BUILD {"a".repeat(1_100_000)} 2") == "ERR long"
  })
}

test "a line may have 1,048,576 bytes, and no more" {
  ending = each("", "\r")
  with_server(() => {
    expect send("driver", "BUILD app 2".pad_end(1_048_576) + ending) == "OK"
    expect send("driver", "BUILD lib 2".pad_end(1_048_577) + ending) == "ERR long"
  })
}

test "of three attempts that ask to publish at once, exactly one may" {
  with_server(() => {
    open_build(["x"])
    ids = List.filled_by(3, i => start_attempt("m{i}", "x", worker: "roamer"))
    replies = simulate(only: [], () => {
      tasks.map_index(3, i => send("m{i}", "PUBLISH {ids[i]} out{i}"))
    })

    expect replies.sorted() == ["PUBLISHED", "STOP beaten", "STOP beaten"]
    winner = replies.find("PUBLISHED") else panic("there's a winner")
    expect send("driver", "STATUS app x") == "OK published out{winner} m{winner}"
  })
}

// This runs many times, each with a different fault inside `simulate`: a crash, a power loss, a
// full disk or a failed sync, at each write and sync in turn.
test "whatever fails, an attempt that was told it had published is the only one" {
  with_server(() => {
    open_build(["x"])
    ids = List.filled_by(2, i => start_attempt("m{i}", "x", worker: "roamer"))
    replies = simulate(() => tasks.map_index(2, i => send("m{i}", "PUBLISH {ids[i]} out{i}")))

    // Either may have had no answer, so both ask again, in the other order.
    second = send("again", "PUBLISH {ids[1]} out1")
    repeats = [send("again", "PUBLISH {ids[0]} out0"), second]
    expect repeats.sorted() == ["PUBLISHED", "STOP beaten"]
    for i, reply in replies { expect reply == repeats[i] or reply is "" | "ERR down" }

    power_loss()
    start([])
    winner = repeats.find("PUBLISHED") else panic("there's a winner")
    expect send("after", "STATUS app x") == "OK published out{winner} m{winner}"
  })
}

test "setting the machine's date doesn't change an estimate" {
  sim.set_max_delay(0ms)
  with_server(() => {
    open_build(["x"])
    id = start_attempt("m1", "x")
    move_clock(each(-1h, 1h))
    wait(10s)
    expect send("m1", "PROGRESS {id} 50") == "CONTINUE"

    // Each `send` takes 100 ms, so that was half the work in 10.1 s, and it was 0.1 s ago.
    expect send("driver", "STATUS app x") == "OK running 1 10000"
  })
}

test "a presumed-dead worker that returns after a restart can't publish a second output" {
  with_server(() => {
    open_build(["x"])
    first = start_attempt("m1", "x")
    wait(31s)
    second = start_attempt("m2", "x")
    expect send("m2", "PUBLISH {second} two") == "PUBLISHED"

    power_loss()
    start([])
    expect send("returned", "PUBLISH {first} one") == "STOP beaten"
    expect send("returned", "STATUS app x") == "OK published two m2"
  })
}

test "a worker isn't presumed dead because the server was down" {
  with_server(() => {
    open_build(["x"])
    id = start_attempt("m1", "x")
    power_loss()
    wait(5m)
    start([])
    wait(20s)
    expect send("after", "PROGRESS {id} 50") == "CONTINUE"
  })
}

test "a worker isn't presumed dead because the server was stalled" {
  with_server(() => {
    open_build(["x"])
    id = start_attempt("m1", "x")
    set_disk_fault(:slow(40s))
    expect send("driver", "BUILD lib 1") == ""
    set_disk_fault(:ok)
    wait(35s)
    expect send("after", "PROGRESS {id} 50") == "CONTINUE"
  })
}

test "a worker isn't presumed dead because the disk was failing" {
  with_server(() => {
    open_build(["x"])
    id = start_attempt("m1", "x")
    set_disk_fault(:full)
    wait(20s)
    expect send("m1", "PROGRESS {id} 25") == "ERR down"
    wait(20s)
    set_disk_fault(:ok)
    wait(5s)
    expect send("after", "PROGRESS {id} 50") == "CONTINUE"
  })
}

test "a worker isn't presumed dead because its reports were refused for most of the timeout" {
  with_server(() => {
    open_build(["x"])
    id = start_attempt("m1", "x")
    set_disk_fault(:full)
    for n in 1..=5 {
      wait(5s)
      expect send("report{n}", "PROGRESS {id} {n}") == "ERR down"
    }

    set_disk_fault(:ok)
    wait(8s)
    expect send("after", "PROGRESS {id} 6") == "CONTINUE"
  })
}

test "whatever the outage, a worker has a whole timeout from its last call, and no more" {
  set_time_limit(120s)
  with_server(() => {
    open_build(["x", "y"])
    (alive, _dead) = (start_attempt("m1", "x"), start_attempt("m2", "y"))
    set_disk_fault(each(:full, :error))
    for n in 0..each(1, 3, 5, 8) {
      wait(5s)
      request = if n % 2 == 0 { "PROGRESS {alive} {n}" } else { "PUBLISH {alive} out" }
      expect send("report{n}", request) == "ERR down"
    }

    set_disk_fault(:ok)
    wait(28s)
    expect send("after", "PROGRESS {alive} 50") == "CONTINUE"
    wait(5s)
    expect send("after", "STATUS app y") == "OK waiting"
  })
}

test "after a restart, a last try is kept until the other machines have had time to call" {
  with_server(() => {
    open_build(["x"])
    for _ in 0..4 {
      expect send("m1", "FAIL {start_attempt("m1", "x")}") == "OK"
      wait(30s)
    }

    power_loss()
    start([])
    wait(25s)
    expect send("after", "NEXT m1 m1") == "WAIT"
    wait(6s)
    expect send("after", "NEXT m1 m1").ends_with(" app x")
  })
}

// Runs five tasks with a budget of 1, until t3 is the worse of two stragglers.
fn run_with_stragglers() {
  open_build(["t0", "t1", "t2", "t3", "t4"])
  ids = List.filled_by(5, i => start_attempt("m{i}", "t{i}"))
  wait(10s)
  for i, percent in [50, 10, 50, 5, 50] {
    expect send("m{i}", "PROGRESS {ids[i]} {percent}") == "CONTINUE"
  }

  wait(1s)
}

test "idle workers that ask at once start no more duplicates than the budget allows" {
  with_server(() => {
    run_with_stragglers()
    replies = simulate(only: [], () => tasks.map_index(3, i => send("s{i}", "NEXT s{i} s{i}")))
    expect replies.count(reply => reply.ends_with(" app t3")) == 1
    expect replies.count(reply => reply == "WAIT") == 2
  })
}

test "after a power failure, a duplicate still holds its part of the budget, and still gives way" {
  with_server(() => {
    run_with_stragglers()
    duplicate = start_attempt("s1", "t3")
    power_loss()
    start([])
    wait(1s)
    expect send("after", "NEXT s2 s2") == "WAIT"

    // The first late task has that idle worker.
    expect send("after", "TASK app x cc") == "OK"
    expect send("after", "PROGRESS {duplicate} 10") == "CONTINUE"
    expect send("after", "TASK app y cc") == "OK"
    expect send("after", "PROGRESS {duplicate} 11") == "STOP needed"

    // Once they've both started, the budget is free for another duplicate.
    _ = start_attempt("s3", "x")
    _ = start_attempt("s4", "y")
    wait(1s)
    _ = start_attempt("s5", "t3")
  })
}

test "a duplicate that has taken over is still its task's original after a restart" {
  with_server(() => {
    open_build(["a", "b", "c", "t"])
    for task in ["a", "b", "c"] {
      id = start_attempt("good", task)
      wait(1s)
      expect send("good", "PUBLISH {id} out") == "PUBLISHED"
    }

    original = start_attempt("slow", "t")
    wait(1s)
    expect send("slow", "PROGRESS {original} 1") == "CONTINUE"
    wait(1s)
    duplicate = start_attempt("good", "t")
    expect send("slow", "FAIL {original}") == "OK"
    if each(true, false) { scenarios.kill() } else { power_loss() }
    start([])
    expect scenarios.becomes_true(5s, () => {
      expect send("after", "PROGRESS {duplicate} 20") == "CONTINUE"
      send("third", "NEXT third third").ends_with(" app t")
    })
  })
}

test "a task is unblocked by its needs, though the server is killed after each one publishes" {
  is_killed = each(true, false)
  with_server(() => {
    open_build(["a", "c"])
    for task in ["link ld a c a", "z cc"] { expect send("driver", "TASK app {task}") == "OK" }

    expect send("driver", "STATUS app link") == "OK blocked 2"
    ids = [start_attempt("m1", "a"), start_attempt("m2", "c")]
    for i, status in ["OK blocked 1", "OK waiting"] {
      expect send("before{i}", "PUBLISH {ids[i]} out") == "PUBLISHED"
      if is_killed { scenarios.kill() } else { power_loss() }
      start([])
      expect send("after{i}", "STATUS app link") == status
    }

    expect send("last", "NEXT m1 m1").ends_with(" app link")
    expect send("last", "NEXT m2 m2").ends_with(" app z")
    for line in ["DROP app", "BUILD app 1"] { expect send("last", line) == "OK" }

    expect send("last", "TASK app link ld a") == "ERR missing"
  })
}

test "whatever fails as its needs publish and it's added, a task is blocked by just those left" {
  with_server(() => {
    open_build(["a", "c"])
    expect send("driver", "TASK app link ld a c") == "OK"
    ids = [start_attempt("m1", "a"), start_attempt("m2", "c")]
    requests = ["PUBLISH {ids[0]} out", "TASK app late ld a c", "PUBLISH {ids[1]} out"]
    _ = simulate(() => tasks.map_index(3, i => send("racer{i}", requests[i])))

    expect send("again", requests[1]) == "OK"
    power_loss()
    start([])
    left = ["a", "c"].count(need => not send("after", "STATUS app {need}").contains("published"))
    for task in ["link", "late"] {
      expect send("after", "STATUS app {task}")
        == if left == 0 { "OK waiting" } else { "OK blocked {left}" }
    }
  })
}

test "whatever fails as a need is given up and published, its dependents' statuses match its own" {
  with_server(() => {
    open_build(["a"])
    for task in ["mid cc a", "top cc mid"] { expect send("driver", "TASK app {task}") == "OK" }

    ids = List.filled_by(5, i => start_attempt("m{i}", "a", worker: "roamer"))
    requests = ["FAIL {ids[4]}", "PUBLISH {ids[0]} out"]
    _ = simulate(() => tasks.map_index(2, i => send("racer{i}", requests[i])))

    expect send("again", requests[0]) == "OK"
    power_loss()
    start([])
    statuses = ["a", "mid", "top"].map(task => send("after", "STATUS app {task}"))
    expect statuses == ["OK failed", "OK skipped", "OK skipped"]
      or statuses == ["OK published out m0", "OK waiting", "OK blocked 1"]

    expect send("after", requests[1]) == "PUBLISHED"
    expect send("after", "STATUS app top") == "OK blocked 1"
    expect send("after", "NEXT m6 m6").ends_with(" app mid")
  })
}

// ## RETRY

// Task a fails once on each of these numbered machines.
fn fail_tries(first: Int, count: Int) {
  for n in first..first + count {
    expect send("m{n}", "FAIL {start_attempt("m{n}", "a")}") == "OK"
  }
}

// Task a is given up. Mid needs it, and top needs mid.
fn open_failed_chain() {
  open_build(["a"], budget: 0)
  for task in ["mid cc a", "top cc mid"] { expect send("driver", "TASK app {task}") == "OK" }

  fail_tries(0, count: 5)
}

fn chain_statuses() -> List<Text> {
  ["a", "mid", "top"].map(task => send("after", "STATUS app {task}"))
}

const given_up_chain: List<Text> = ["OK failed", "OK skipped", "OK skipped"]
const retried_chain: List<Text> = ["OK waiting", "OK blocked 1", "OK blocked 1"]

test "a RETRY holds though the server is killed straight after it" {
  (is_killed, fails_again) = (each(true, false), each(true, false))
  with_server(() => {
    open_failed_chain()
    (_, waste) = send("driver", "REPORT app").cut_text(" wasted_ms=")
    expect send("driver", "RETRY app a") == "OK"
    if is_killed { scenarios.kill() } else { power_loss() }
    start([])
    expect chain_statuses() == retried_chain
    report = send("after", "REPORT app")
    expect report.starts_with("OK running tasks=3 published=0 failed=0 ")
    expect report.ends_with(" skipped=0")
    if fails_again {
      fail_tries(5, count: 5)
      expect chain_statuses() == given_up_chain
      return
    }

    for task in ["a", "mid", "top"] {
      expect send("m5", "PUBLISH {start_attempt("m5", task)} out") == "PUBLISHED"
    }

    last_report = send("after", "REPORT app")
    expect last_report.starts_with("OK done tasks=3 published=3 ")
    expect last_report.cut_text(" wasted_ms=").1?.cut(' ').0 == waste?.cut(' ').0
  })
}

test "whatever fails as two drivers retry a task, it has five more tries if either was told OK" {
  with_server(() => {
    open_failed_chain()
    replies = simulate(() => tasks.map_index(2, i => send("racer{i}", "RETRY app a")))
    expect replies.all(reply => reply is "OK" | "" | "ERR down")

    power_loss()
    start([])
    if not replies.has("OK") and chain_statuses() == given_up_chain { return }
    expect chain_statuses() == retried_chain
    fail_tries(5, count: 5)
    expect chain_statuses() == given_up_chain
  })
}

test "a RETRY that races a task's last failure and a late output never undoes that output" {
  with_server(() => {
    open_build(["a"])
    for task in ["mid cc a", "top cc mid"] { expect send("driver", "TASK app {task}") == "OK" }

    ids = List.filled_by(5, i => start_attempt("m{i}", "a", worker: "roamer"))
    requests = ["RETRY app a", "FAIL {ids[4]}", "PUBLISH {ids[0]} out"]
    replies = simulate(only: [], () => tasks.map_index(3, i => send("racer{i}", requests[i])))
    expect replies[0] is "OK" | "ERR published" and replies[1..] == ["OK", "PUBLISHED"]
    expect chain_statuses() == ["OK published out m0", "OK waiting", "OK blocked 1"]
  })
}

test "a restart doesn't let a task have more than 20 tries" {
  with_server(() => {
    open_failed_chain()
    for round in 1..=3 {
      expect send("driver", "RETRY app a") == "OK"
      fail_tries(5 * round, count: 5)
    }

    power_loss()
    start([])
    expect send("after", "RETRY app a") == "ERR full"
    expect chain_statuses() == given_up_chain
  })
}

// ## DROP

// Build app has 140 tasks, and more needs than one step of a DROP removes. Returns the attempt at
// its first task. Build lib has one task, which was added last.
fn open_wide_build() -> Text {
  open_build([])
  files = List.filled_by(70, n => "f{n}")
  lines = files.map(file => "TASK app {file} cc")
    + files.map(file => "TASK app {file}.exe ld {files.join(" ")}")
    + ["BUILD lib 0", "TASK lib x cc"]
  expect send("driver", lines.join("\n")).lines() == List.filled(lines.size, "OK")
  start_attempt("m1", "f0")
}

test "whatever fails as a build is dropped, it's whole or gone" {
  set_time_limit(120s)
  with_server(() => {
    id = open_wide_build()
    reply = simulate(() => send("racer", "DROP app"))
    expect reply is "OK" | "" | "ERR down"

    power_loss()
    start([])
    if reply != "OK" and send("after", "REPORT app").starts_with("OK running tasks=140 ") {
      expect send("after", "PUBLISH {id} out") == "PUBLISHED"
      expect send("after", "STATUS app f69.exe") == "OK blocked 69"
      return
    }

    for query in ["REPORT app", "STATUS app f9"] { expect send("after", query) == "ERR missing" }

    expect send("after", "PUBLISH {id} out") == "STOP unknown"
    expect send("after", "NEXT m2 m2").ends_with(" lib x")
    expect send("after", "BUILD app 2") == "OK"
    expect send("after", "REPORT app").starts_with("OK done tasks=0 ")
  })
}

test "no request that races a DROP sees part of the build" {
  set_time_limit(120s)
  with_server(() => {
    _ = open_wide_build()
    requests = ["DROP app", "DROP app", "REPORT app", "NEXT m2 m2", "TASK app f9 cc"]
    replies = simulate(only: [], () => tasks.map_index(5, i => send("racer{i}", requests[i])))
    expect replies[..2].sorted() == ["ERR missing", "OK"]
    expect replies[2] == "ERR missing" or replies[2].starts_with("OK running tasks=140 ")
    expect replies[3].ends_with(" app f1") or replies[3].ends_with(" lib x")
    expect replies[4] is "OK" | "ERR missing"
  })
}

test "a DROP that the disk interrupts is finished before anything else is done" {
  with_server(() => {
    id = open_wide_build()
    set_disk_fault(:slow(3s))
    _ = write_bytes("driver", "DROP app\n", 1s)
    expect scenarios.becomes_true(10s, () => send("watcher", "REPORT app") == "ERR missing")
    if each(true, false) {
      power_loss()
      set_disk_fault(:ok)
      start([])
    } else {
      set_disk_fault(:ok)
      wait(5s)
    }

    expect send("after", "PROGRESS {id} 5") == "STOP unknown"
    expect send("after", "NEXT m2 m2").ends_with(" lib x")
  })
}
