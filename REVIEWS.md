# Reviews
Each review describes the code as it was. Since then, the first review's bugs 1 and 2 and the second's 1 to 3 have been fixed, as have the hung machine and the time left in `STATUS`. README.md and NOTES.md now say what the program does in the other cases.

## 2027-01-07, of c6c3892 (after `RETRY`)
I read the code and ran the built server. These went right:
- 40,000 random steps with needs, `RETRY`, `DROP`, late outputs and `kill -9`, compared with a model of my own.
- 24 workers at once, some slow or silent, with duplicates and a kill every three seconds. Each task had one output.
- A build of 100,000 tasks whose root was given up and retried to its 20th try, and a server paused for longer than the timeout.
- Odd bytes and numbers, the longest line, and a `PUBLISH` cut off in mid-line.
- A second server on the same data, also through a link; data files cut short; and the data removed while in use.

The bugs all need a server with limited memory. I set that with `STET_MEMORY`, which is otherwise the container's limit or the machine's memory. I didn't try a full disk.

### Bugs, worst first
1. **A large build can't be dropped when memory is limited, so a full server stays full.**
   - Input: with `STET_MEMORY=256M`, add builds of 100,000 tasks with 150-character names until `TASK` gets `ERR down`, which is in the sixth. `DROP` the first.
   - Right: `OK`. README.md says that builds stay until they're dropped, so this is the only way to make room, and NOTES.md has only new work refused when memory is short.
   - Seen: the connection is reset with no reply, the log says `task stopped: Memory`, and the build is still there. It's the same on a repeat and after a restart. A build of one task can be dropped.
   - The server needn't be near full. With `STET_MEMORY=1G`, add one build of 100,000 tasks with 100-character names, in which the first 20 are needs of all the rest. The server uses 90 MB, but each `DROP` takes nine seconds and is reset, also after a restart. That build keeps all but 400 of the two million needs. With `128M`, a lone build of 100,000 tasks with 34-character names and no needs (21 MB) can't be dropped either.
2. **When memory is short, a task that many others need can't publish.**
   - Input: with `STET_MEMORY=256M`, add `root` and 50,000 tasks with 150-character names that need it, and start `root`. Fill other builds until `TASK` gets `ERR down`. Then `PUBLISH` the attempt at `root`.
   - Right: `PUBLISHED`, since it's the first to ask (rule 2), and isn't new work.
   - Seen: the connection is reset with no reply, also on a repeat, and `root` stays `OK running`. A `FAIL` of such a task's fifth try is reset too. A task that nothing needs does publish.
3. **`RETRY` isn't refused when memory is short.** This does little harm, and the note may be what should change.
   - Input: give up task `a` of build `g`, fill the server as in 1, and send `RETRY g a`.
   - Right: NOTES.md says that it's "refused as new work, along with `BUILD` and `TASK`".
   - Seen: `OK`, and `a` is `OK waiting`, while `BUILD` and `TASK` get `ERR down`.

### For the owner to decide
- **One hung machine can stop a whole farm.** NOTES.md names this gap. Machine `stuck` hangs on a task but keeps reporting, and meanwhile 100 tasks each fail four times on `good`, the only other machine, as they might in an outage. Their last tries are kept for `stuck`. Add a task to another build, and `good` gets `WAIT`: not that task, nor a duplicate of the hung one, though there's budget. It still did after two and a half minutes. A `RETRY` of one of the 100 got it going, but no reply tells a driver to send one. Should a worker look past last tries that are kept from it?
- **`STATUS` says that no time is left when it has no estimate.** A straggler was `OK running 1 98038`, and became `OK running 2 0` as soon as its duplicate started. Any attempt that has yet to report shows 0 too. README.md doesn't say what `ms_left` means.
- **If an original and its duplicate both hang but keep reporting, the task has no way out.** README.md names this gap. An idle, healthy worker gets `WAIT`, and got a duplicate only once the first had gone silent.
- **A task named `HTTP/2` or `HTTP/1.1` can't be named in a connection's first `STATUS` or `RETRY`.** The server library takes the line for a web request, and closes the connection with no reply. Later lines work, and so does `HTTP/parser.o`.

## 2027-01-07, of 5626302 (a second review of the same code)
I read the code, and ran the built server where the review above hadn't looked. These went right:
- Four minutes of 8 drivers and 24 workers, with failed syncs, writes refused as on a full disk, `SIGTERM` and `kill -9`, and the log being rewritten. All 400,600 outputs that were told `PUBLISHED` were kept, no task had two, and the right tasks were blocked.
- After a spell of failed writes, no worker was presumed dead early, an unhealthy machine was still unhealthy, and a last try was still kept.
- 100 single bits flipped in the data, which were all refused with exit code 4, and each data file removed in turn.
- 600 workers, half of them connecting for each report, while 100 drivers polled the `REPORT` of a 100,000-task build, and while nine such builds were dropped in a row. None waited two seconds.
- 3,000 requests sent at once on a connection that was then closed or half closed, Unicode spaces, and odd values of `--timeout`.

I made the disk's faults with `strace` and `prlimit`, so I didn't try a disk that's really full, or the store's reserve for one. Nor did I set the machine's date.

### Bugs, worst first
1. **With limited memory, the server takes on work that it then refuses to finish, until it's restarted.** Unlike the bugs above, this needs no large build and no needs, and no `TASK` is refused first.
   - Input: with `STET_MEMORY=128M`, add 200 builds of 2,000 tasks, named like `src/module/part7.o`. All get `OK`, and the server uses 52 MB. Have 32 workers send `NEXT`, and `PUBLISH` a 71-character digest, repeating a request after `ERR down`.
   - Right: the tasks publish, or at least a finished build can be dropped to make room. NOTES.md has new work refused when memory is short, and this is work that was accepted. It does fit: in another run, all 400,000 finished with two restarts, and took 93 MB.
   - Seen: after 269,301 outputs, every `NEXT` and `PUBLISH` got `ERR down`, and still did two minutes later. `DROP` of a finished build of 2,000 tasks was reset with no reply. After a restart, the same requests all worked.
2. **A duplicate doesn't give way to a task that hasn't started, if the only idle worker is refused that task.**
   - Input: a duplicate is running on `good`, which has one worker. Between two of its reports, add 100 tasks to another build, and have the one worker on `broken` take and `FAIL` each. Let it go on until each has failed four times, which takes 90 seconds. Then add task `new`. Every second, `broken` sends `NEXT`, and the original and the duplicate send `PROGRESS`.
   - Right: either `broken` gets `new`, or the duplicate gets `STOP needed`. SPEC.md says that duplicates never take a worker from a task that hasn't started, and NOTES.md that one is stopped if a task is added "and no idle worker is there for it".
   - Seen: for all of three minutes, `broken` got `WAIT`, `new` was `OK waiting`, and the duplicate got `CONTINUE`. It gave way only when a second task was added. With 99 failed tasks, `broken` gets `new` at once. The review above has the limit of 100 holding up a farm, but not a duplicate that keeps its worker meanwhile.
3. **A short stall gets a worker presumed dead, though it reported in time.** Its work is thrown away, and its task loses a try. It takes a worker that reports near the end of the timeout, as is likelier with a short `--timeout`.
   - Input: with the default timeout, on a server that has been up for a minute, add a build of 100,000 tasks with short names, in which the first 20 are needs of all the rest. A worker on another build sends `PROGRESS`. `DROP` the large build 26 seconds later, and have the worker send its next `PROGRESS` a second after that.
   - Right: `CONTINUE`. The worker was silent for 27 of its 30 seconds, and NOTES.md gives every worker a whole timeout after the server has stalled.
   - Seen: the `DROP` took 4.1 seconds, the `PROGRESS` then got `STOP ended`, and the task was `OK waiting`.
4. **A machine that returns to say that it has failed a task gets that task again at once.** This does little harm, and the note may be what should change.
   - Input: add `a` and `z`. Worker `w` on `m` takes `a`, is silent for 32 seconds, and sends `FAIL` and then `NEXT w m`.
   - Right: `z`. NOTES.md says that a machine isn't given a retry of a task within 30 seconds of being heard from on it.
   - Seen: `OK`, and then `RUN … b a`.

### For the owner to decide
- **A trickle of new tasks can leave a hung task with no way out.** README.md gives the limit of ten duplicates. An original hung but kept reporting, and ten times a task was added to another build, so that its duplicate gave way. After that, idle and healthy workers got `WAIT`, though no duplicate had failed. `RETRY` got `OK` and didn't help. Should a driver be able to end an attempt?
- **A `RETRY` that got `ERR down` may still take effect.** With syncs and truncation failing, `RETRY` of a task that was given up got `ERR down`, and the task was still `OK failed`. After a kill and a restart, it was `OK waiting`. No server can rule that out on such a disk, but README.md says that a refused `RETRY` changes nothing, and that `ERR down` means "it couldn't save". Should it say "may not have saved"?
