"""Workers that publish every task as soon as they're given it."""
from concurrent.futures import ThreadPoolExecutor

from .referee import Client, name

MACHINES = 16


def publish_all(output_size, name_size=8):
    """Runs tasks until none is waiting, and returns how many were published."""

    def work(machine):
        client, published = Client(), 0
        requests = [f"NEXT {name((machine, n), name_size)} {name(machine, name_size)}"
                    for n in range(10)]
        while replies := [reply for reply in client.send_all(requests) if reply != "WAIT"]:
            assert all(reply.startswith("RUN ") for reply in replies), (published, set(replies))
            outputs = [f"PUBLISH {run.split()[1]} {name(run, output_size)}" for run in replies]
            assert (replies := client.send_all(outputs)) == ["PUBLISHED"] * len(outputs), replies
            published += len(outputs)
        return published

    with ThreadPoolExecutor(MACHINES) as pool:
        return sum(pool.map(work, range(MACHINES)))
