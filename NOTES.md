# Notes

## Open questions about the spec
- Is a timeout long enough to wait for a server that's never idle? Rule 17 has no limit, but a server that's behind can't tell a silent worker from one whose report it has yet to read, and silent ones have to be presumed dead too. So it waits for all the requests that it has read, however long they take, and for up to one timeout for those that it hasn't. A report could still be missed behind more than that, as on a connection that a driver keeps full.

## Rules that must always hold
1. At most one attempt's output is ever recorded for a task, even if a presumed-dead worker returns or the server crashes.
2. The first attempt to ask may publish, and the others are told to stop.
3. A duplicate never runs on the machine of its task's original, of any retry, or of an attempt that took over.
4. A build never has more duplicates running than its budget, leaving out only those that have taken over, and no task is ever without its build.
5. A duplicate never takes a worker from a task that hasn't started, and no worker gets one while a task waits that its machine may take. A task that's blocked or skipped can't use a worker, so it counts as neither.
6. Only a straggler is duplicated, the worst one first, and only on an idle, healthy worker.
7. The report counts each attempt's time once, as useful or as wasted.
8. An unhealthy machine gets no duplicate.
9. A long task that nothing beat doesn't keep a machine from getting duplicates afterwards.
10. One broken machine can't use up a task's tries while another machine is alive to try it. That goes for the five that a `RETRY` gives, too.
11. An attempt takes over only when no other attempt at its task counts as running, and it stays so after a restart.
12. No attempt at a task ever starts before each of its needs has a recorded output.
13. A task whose needs all have outputs is never left blocked or skipped, even after a crash.
14. A `RETRY` that was answered `OK` survives a crash.
15. No task ever gets more than 20 tries.
16. Last tries that are kept from a machine never keep it from other work.
17. A worker that reports within the timeout is never presumed dead, however long the server is busy before reading the report.
18. Any build that was accepted can be dropped, however full the server is, and a crash never leaves part of one.
19. Work that was accepted can finish, if each task stays within the allowance that README.md gives.

## Other rules
- A running duplicate is stopped at its next report if a task is added or unblocked later and no idle worker is there for it.
- A worker is idle if it has called within the timeout and has no attempt running. One whose build was dropped under it isn't, until it sends `NEXT` or names an attempt that's still known. Nor is one whose latest `NEXT` met its machine's limit of 100, even if no other task was waiting then.
- A build isn't sealed, so it's `done` whenever the tasks added so far are. Its report can still change if a task is added or retried, or if an ended attempt publishes a task that was given up.
- Anyone who can reach the port may do everything.
- Waiting tasks go out in the order that they were added, across all builds. A retry keeps its place, and so does a task that was blocked or skipped.
- Giving way only lifts the bar on a later duplicate. The machine still waits 30 seconds for a retry of that task.
- A beaten duplicate counts against the budget until it's told to stop or presumed dead, unless it had taken over. A presumed-dead one doesn't count.
- A machine isn't given a retry of a task within 30 seconds of being heard from on it while its attempt was running. So one that returns after being presumed dead may get the task again at once. Nor is it given the last try of a task that has failed or been lost on it, unless the same goes for every machine that has called within the timeout, and the server has been up that long.
- A machine gets the first waiting task that it may take. But once it has been passed over for 100 that aren't on their last tries, it looks no further, and its worker gets `WAIT`.
- After a `RETRY`, that rule on the last try has to be met twice: counting all of the task's attempts, and counting just those that started since its latest `RETRY`. So a good machine that failed only before it is still waited for.
- A task that's waiting after a `RETRY` holds up new duplicates as any retry does. If it has had an attempt, it makes no running duplicate give way.
- A `RETRY` that's wrong in several ways gets the first of `ERR args`, `ERR bad`, `ERR missing`, `ERR published` or `ERR blocked`, and `ERR full`.
- A worker that sends `NEXT` during an attempt has lost that attempt, as if it had gone silent.
- Any attempt may be the first to publish, even one that was presumed dead, was told to stop or said that it had failed.
- `BUILD` and `TASK` can be repeated with the same settings, and `PUBLISH` with the same output. A repeated `DROP` gets `ERR missing`.
- A build is gone as soon as its `DROP` is saved. Until its rows have been removed, which carries on after a restart, `STATUS` and `REPORT` are answered and all other requests wait.
- A `TASK` that's wrong in several ways gets the first of `ERR bad`, `ERR exists`, `ERR missing` and `ERR full`.
- A need counts towards the two million until its build is dropped, even once it has an output. A task whose needs don't all fit is refused, but one with fewer or none may still be added.
- Every command's line may have 1,048,576 bytes, not counting its line ending.
- A percentage that's no higher than an attempt's best only shows that its worker is alive.
- An attempt isn't a straggler until it has run for a second and for a quarter of the typical time, or if there's nothing of its kind to compare it with.
- Of stragglers that are expected to finish together, the one whose task was added first is the worst.
- Stragglers and health are surveyed twice a second, so a duplicate may start that much late, and the stragglers' order and a machine's health may be that much out of date. After a `DROP`, or when a duplicate's end or takeover makes room for a straggler that was passed over, all duplicates wait for the next survey.
- An attempt whose task has been published is no longer a straggler, even if it has yet to be told to stop.
- A duplicate that had ended, but returns and is the first to publish, counts against its original's machine as any other does. It never counts against the machine of a later attempt, and repeating `PUBLISH` doesn't start the two minutes again.
- When the disk is short, `RETRY` is refused as new work, along with `BUILD` and `TASK`. It takes no memory itself, so it gets `OK` even when they get `ERR full` for want of that. Its tries are beyond the allowance.
- Builds from before there was an allowance count against it too. If they come to more than there's room for, new work is refused until enough are dropped.
- A silent worker's timeout starts again at the end of the first stall that lasts over a quarter of the timeout, but not at later ones. On a server that's never idle, it can take three timeouts to presume a worker dead.
- After the server has been down, has stalled for a whole timeout, or has answered `ERR down` to anything but `BUILD`, `TASK` or `RETRY`, every worker gets a whole timeout before it's presumed dead. A restart forgets which machines were unhealthy.
- Setting the machine's date doesn't affect a running server.
- A duplicate that had ended, even after taking over, but returns and wins, saves what's left of the original that it was started beside, or of a retry. If neither is running, it saves nothing.
- A need's late finish counts for a task that's added after that need has published, as for any other.
- The times of the 100,000 most recently published kinds are remembered, even after their builds are dropped.
- Data that was saved before duplicates could take over still opens. A duplicate that's running alone in it, for a task with no output, takes over with nothing saved for the time before, and one that gave way in it no longer bars its machine. The earlier program can't open what this one saves.
- Data that was saved before tasks had needs still opens, and its tasks have none. The program of that time can't open what this one saves.
- Data that was saved before builds were dropped in steps still opens. The program of that time can't be relied on to open what this one saves.
- Data that was saved before `RETRY` still opens, and its tasks have the tries that they had left. The program of that time can't open what this one saves.
