"""The largest builds of three shapes, and a run that gives up their first task and revives it."""
from .referee import Client, Server, send_at_once

TASKS = 100_000


def add_chain(client, build, names):
    lines = [f"TASK {build} {name} cc {need}" for need, name in zip(names, names[1:])]
    assert set(client.send_all(lines)) == {"OK"}


def add_fan_out(client, build, names):
    assert set(send_at_once([f"TASK {build} {name} cc {names[0]}" for name in names[1:]])) == {"OK"}


def add_fan_in(client, build, names):
    assert set(send_at_once([f"TASK {build} {name} cc" for name in names[1:-1]])) == {"OK"}
    assert client.send_timed(f"TASK {build} {names[-1]} ld {' '.join(names[:-1])}") == "OK"


# How a shape is added, how many tasks its first can skip, and its last's status once that's undone.
CHAIN = (add_chain, TASKS - 1, "OK blocked 1")
FAN_OUT = (add_fan_out, TASKS - 1, "OK waiting")
FAN_IN = (add_fan_in, 1, f"OK blocked {TASKS - 2}")


def fail_and_revive(data, shape, build, names):
    add, skipped, last_status = shape
    print(add.__name__)
    with Server(data):
        client = Client()
        assert client.send_all([f"BUILD {build} 1", f"TASK {build} {names[0]} cc"]) == ["OK"] * 2
        add(client, build, names)
        tries = [reply.split()[1] for reply in client.send_all([f"NEXT w m{n}" for n in range(5)])]
        assert client.send_timed(f"FAIL {tries[-1]}") == "OK"

        assert client.send_timed(f"RETRY {build} {names[0]}") == "OK"
        assert client.send(f"STATUS {build} {names[-1]}").startswith("OK blocked ")
        assert client.send(f"REPORT {build}").endswith(" skipped=0")
        last = client.send_all([f"NEXT w m{n}" for n in range(5, 10)])[-1].split()[1]
        assert client.send(f"FAIL {last}") == "OK"

    with Server(data):
        client = Client()
        assert client.send(f"STATUS {build} {names[-1]}") == "OK skipped"
        report = client.send_timed(f"REPORT {build}")
        status = "failed" if skipped == TASKS - 1 else "running"
        assert report.startswith(f"OK {status} tasks={TASKS} published=0 failed=1 "), report
        assert report.endswith(f" skipped={skipped}"), report

        assert client.send_timed(f"PUBLISH {tries[0]} out") == "PUBLISHED"
        assert client.send(f"STATUS {build} {names[-1]}") == last_status
        assert client.send(f"REPORT {build}").endswith(" skipped=0")
