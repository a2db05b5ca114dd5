"""A run that keeps many last tries for a stuck machine, and times NEXT behind them."""
import time

from .referee import Client, Server, send_at_once

WORKERS = 2_000  # on each machine


def start_straggler(client):
    """Returns the attempt at task t, which hangs on the machine stuck."""
    assert client.send("BUILD b 2") == "OK"
    for n in range(3):
        assert client.send(f"TASK b quick{n} cc") == "OK"
        attempt = client.send("NEXT good good").split()[1]
        time.sleep(0.2)
        assert client.send(f"PUBLISH {attempt} out") == "PUBLISHED"
    assert client.send("TASK b t cc") == "OK"
    return client.send("NEXT stuck stuck").split()[1]


def time_to_wait(client):
    """Returns how long the quickest of several NEXTs took to get WAIT."""
    times = []
    for _ in range(20):
        started = time.monotonic()
        assert client.send("NEXT m0-0 m0") == "WAIT"
        times.append(time.monotonic() - started)
    return min(times)


def check_last_tries(data, tasks):
    """`tasks` has to be a multiple of WORKERS."""
    with Server(data, "--timeout", "10m"):
        client = Client()
        straggler = start_straggler(client)
        assert client.send("BUILD x 0") == "OK"
        usual = time_to_wait(client)
        for first in range(0, tasks, WORKERS):
            assert client.send(f"TASK x u{first} cc") == "OK"
            added = send_at_once([f"TASK x u{first + n} cc" for n in range(1, WORKERS)])
            assert set(added) == {"OK"}
            for machine in ["m0", "m1", "m2", "m3"]:
                taken = send_at_once([f"NEXT {machine}-{n} {machine}" for n in range(WORKERS)])
                assert all(" x u" in reply for reply in taken)
                assert set(send_at_once([f"FAIL {reply.split()[1]}" for reply in taken])) == {"OK"}

        assert client.send("TASK x fresh cc") == "OK"
        _, attempt, _, task = client.send("NEXT m0-0 m0").split()
        assert task == "fresh" and client.send(f"PUBLISH {attempt} out") == "PUBLISHED"
        slowed = time_to_wait(client)
        print(f"WAIT took {usual * 1000:.2f} ms, and {slowed * 1000:.2f} ms behind {tasks} tasks")
        assert slowed < usual + 0.002

    # A restart makes the four machines healthy again.
    with Server(data, "--timeout", "10m"):
        client = Client()
        for _ in range(30):
            assert client.send(f"PROGRESS {straggler} 1") == "CONTINUE"
            started = time.monotonic()
            if (reply := client.send("NEXT m0-0 m0")) != "WAIT":
                break
            time.sleep(0.1)
        print(f"the duplicate took {(time.monotonic() - started) * 1000:.2f} ms")
        assert reply.endswith(" b t"), reply
        assert client.send_all([f"NEXT again{n} m{n}" for n in range(4)]) == ["WAIT"] * 4
        assert client.send("NEXT new new").endswith(" x u0")
