# Notes

## Rules that must always hold
1. At most one attempt's output is ever recorded for a task, even if a presumed-dead worker returns or the server crashes.
2. The first attempt to ask may publish, and the others are told to stop.
3. A duplicate never runs on the machine of its task's original, of any retry, or of an attempt that took over.
4. A build never has more duplicates running than its budget, leaving out only those that have taken over.
5. A duplicate never takes a worker from a task that hasn't started, and no worker gets one while a task waits that its machine may take. A task that's blocked or skipped can't use a worker, so it counts as neither.
6. Only a straggler is duplicated, the worst one first, and only by an idle worker on a healthy machine.
7. A long task that nothing beat doesn't keep a machine from getting duplicates afterwards.
8. An attempt takes over only when no other attempt at its task counts as running, and it stays so after a restart.
9. The report counts each attempt's time once, as useful or as wasted.
10. One broken machine can't use up a task's tries while another machine is alive to try it. That goes for the five that a `RETRY` gives, too.
11. Last tries that are kept from a machine never keep it from other work.
12. No task ever gets more than 20 tries.
13. A `RETRY` that was answered `OK` survives a crash.
14. No attempt at a task starts before each of its needs has a recorded output, and once they all have, the task is never left blocked or skipped, even after a crash.
15. Work that was accepted can finish, if each task stays within the allowance that README.md gives.
16. Any build that was accepted can be dropped, however full the server is. A crash never leaves part of one, and no task is ever without its build.
17. A worker that reports within the timeout is never presumed dead because the server was busy, with one limit. The server waits for all the requests that it has read, however long they take, but if it's never idle, it waits only one timeout for those that it hasn't read.

## Other rules
These are the ones that neither SPEC.md nor README.md gives.

### Requests
- `BUILD` and `TASK` can be repeated with the same settings, and `PUBLISH` with the same output. A repeated `DROP` gets `ERR missing`.
- A request that's wrong in several ways gets `ERR args` or `ERR bad` first, and `ERR full` last. Between those, a `TASK` gets `ERR exists` before `ERR missing`, and a `RETRY` gets `ERR missing` before `ERR published` or `ERR blocked`.
- Any attempt may be the first to publish, even one that was told to stop or said that it had failed.
- A build is gone as soon as its `DROP` is saved. If the server restarts before all its rows are removed, it carries on, and requests other than `STATUS` and `REPORT` wait as before.

### Who gets a task
- A machine gets the first waiting task that it may take, in the order that they were added to any build. But once it has been passed over for 100 that aren't on their last tries, it looks no further, and its worker is *held back* with `WAIT`.
- A machine may not take a task within 30 seconds of being heard from on it while its attempt was running, even if that was a duplicate that gave way. So one that returns after being presumed dead may get the task again at once.
- Nor may it take the last try of a task that has failed or been lost on it, unless the same goes for every machine that has called within the timeout, and the server has been up that long. After a `RETRY`, that has to be met twice: counting all of the task's attempts, and counting just those that started since its latest `RETRY`.

### Duplicates
- A running duplicate gives way at its next report if more tasks have yet to start than there are idle workers. A task that has had an attempt has started, even if it's waiting again.
- A worker is idle if it has called within the timeout and has no attempt running. One whose build was dropped under it isn't, until it sends `NEXT` or names an attempt that's still known. Nor is one that was held back at its latest `NEXT`, even if no other task was waiting then.
- A beaten duplicate counts against the budget until it's told to stop or presumed dead, unless it had taken over.
- A percentage that's no higher than an attempt's best only shows that its worker is alive.
- An attempt isn't a straggler until it has run for a second and for a quarter of the typical time, or if there's nothing of its kind to compare it with. Nor is it one once its task has been published, even if it has yet to be told to stop.
- Of stragglers that are expected to finish together, the one whose task was added first is the worst.
- Stragglers and health are surveyed twice a second, so a duplicate may start that much late, and the stragglers' order and a machine's health may be that much out of date. After a `DROP`, or when a duplicate's end or takeover makes room for a straggler that was passed over, all duplicates wait for the next survey.
- A duplicate that had ended, even after taking over, may return and be the first to publish. It then saves what's left of the original that it was started beside, or of a retry, and nothing if neither is running. It counts against that original's machine as any other winner does, but never against a later attempt's.
- Repeating `PUBLISH` doesn't start a beaten machine's two minutes again, and a restart forgets which machines were unhealthy.

### The report
- A build isn't sealed, so its report can change after it's `done` or `failed`, if a task is added or retried, or if an ended attempt publishes a task that was given up.

### Time
- After the server has been down, has stalled for a whole timeout, or has answered `ERR down` to anything but `BUILD`, `TASK` or `RETRY`, every worker gets a whole timeout before it's presumed dead.
- A silent worker's timeout also starts again at the end of the first stall that lasts over a quarter of the timeout, but not at later ones. On a server that's never idle, it can take three timeouts to presume a worker dead.
- Setting the machine's date doesn't affect a running server.

### Room and saved data
- A need counts towards the two million until its build is dropped, even once it has an output. A task whose needs don't all fit is refused, but one with fewer or none may still be added.
- When the disk is short, `RETRY` is refused as new work, along with `BUILD` and `TASK`. It takes no memory itself, so it gets `OK` even when they get `ERR full` for want of that. Its tries are beyond the allowance.
- The times of the 100,000 most recently published kinds are remembered, even after their builds are dropped.
- Data that any earlier version saved still opens, but an earlier version can't be relied on to open what this one saves. Old tasks have the tries that they had left, and no needs if there were none then. An old duplicate that's running alone, for a task with no output, takes over with nothing saved for the time before, and one that gave way no longer bars its machine. Old builds count against the allowance, so new work may be refused until enough are dropped.
