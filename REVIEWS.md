# Reviews

## 2027-01-07, of c6c3892 (after `RETRY`)
I read the code and ran the built server. These went right:
- 40,000 random steps with needs, `RETRY`, `DROP`, late outputs and `kill -9`, compared with a model of my own.
- 24 workers at once, some slow or silent, with duplicates and a kill every three seconds. Each task had one output.
- A build of 100,000 tasks whose root was given up and retried to its 20th try, and a server paused for longer than the timeout.
- Odd bytes and numbers, the longest line, and a `PUBLISH` cut off in mid-line.
- A second server on the same data, also through a link; data files cut short; and the data removed while in use.

The bugs all need a server with limited memory. I set that with `STET_MEMORY`, which is otherwise the container's limit or the machine's memory. I didn't try a full disk.

### Bugs, worst first
1. **A large build can't be dropped when memory is limited, so a full server stays full.**
   - Input: with `STET_MEMORY=256M`, add builds of 100,000 tasks with 150-character names until `TASK` gets `ERR down`, which is in the sixth. `DROP` the first.
   - Right: `OK`. README.md says that builds stay until they're dropped, so this is the only way to make room, and NOTES.md has only new work refused when memory is short.
   - Seen: the connection is reset with no reply, the log says `task stopped: Memory`, and the build is still there. It's the same on a repeat and after a restart. A build of one task can be dropped.
   - The server needn't be near full. With `STET_MEMORY=1G`, add one build of 100,000 tasks with 100-character names, in which the first 20 are needs of all the rest. The server uses 90 MB, but each `DROP` takes nine seconds and is reset, also after a restart. That build keeps all but 400 of the two million needs. With `128M`, a lone build of 100,000 tasks with 34-character names and no needs (21 MB) can't be dropped either.
2. **When memory is short, a task that many others need can't publish.**
   - Input: with `STET_MEMORY=256M`, add `root` and 50,000 tasks with 150-character names that need it, and start `root`. Fill other builds until `TASK` gets `ERR down`. Then `PUBLISH` the attempt at `root`.
   - Right: `PUBLISHED`, since it's the first to ask (rule 2), and isn't new work.
   - Seen: the connection is reset with no reply, also on a repeat, and `root` stays `OK running`. A `FAIL` of such a task's fifth try is reset too. A task that nothing needs does publish.
3. **`RETRY` isn't refused when memory is short.** This does little harm, and the note may be what should change.
   - Input: give up task `a` of build `g`, fill the server as in 1, and send `RETRY g a`.
   - Right: NOTES.md says that it's "refused as new work, along with `BUILD` and `TASK`".
   - Seen: `OK`, and `a` is `OK waiting`, while `BUILD` and `TASK` get `ERR down`.

### For the owner to decide
- **One hung machine can stop a whole farm.** NOTES.md names this gap. Machine `stuck` hangs on a task but keeps reporting, and meanwhile 100 tasks each fail four times on `good`, the only other machine, as they might in an outage. Their last tries are kept for `stuck`. Add a task to another build, and `good` gets `WAIT`: not that task, nor a duplicate of the hung one, though there's budget. It still did after two and a half minutes. A `RETRY` of one of the 100 got it going, but no reply tells a driver to send one. Should a worker look past last tries that are kept from it?
- **`STATUS` says that no time is left when it has no estimate.** A straggler was `OK running 1 98038`, and became `OK running 2 0` as soon as its duplicate started. Any attempt that has yet to report shows 0 too. README.md doesn't say what `ms_left` means.
- **If an original and its duplicate both hang but keep reporting, the task has no way out.** README.md names this gap. An idle, healthy worker gets `WAIT`, and got a duplicate only once the first had gone silent.
- **A task named `HTTP/2` or `HTTP/1.1` can't be named in a connection's first `STATUS` or `RETRY`.** The server library takes the line for a web request, and closes the connection with no reply. Later lines work, and so does `HTTP/parser.o`.
