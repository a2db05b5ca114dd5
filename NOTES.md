# Notes

## Open questions about the spec
- **What is the budget?** It's taken to be how many duplicates of a build may run at once, and each build sets its own.
- **May a presumed-dead worker publish?** Yes, if it's the first to ask, since its work is as good as anyone's.
- **Does a running duplicate "take a worker" from a task that's added later?** It's taken to, so it's stopped at its next report unless an idle worker is there for that task.
- **Who may call?** The spec has no accounts, so anyone who can reach the port may do everything.

## Rules that must always hold
1. At most one attempt's output is ever recorded for a task, even if a presumed-dead worker returns or the server crashes.
2. The first attempt to ask may publish, and the others are told to stop.
3. A duplicate never runs on the original's machine.
4. A build never has more duplicates running than its budget.
5. A duplicate never takes a worker from a task that hasn't started.
6. Only a straggler is duplicated, the worst one first, and only on an idle, healthy worker.
7. The report counts each attempt's time once, as useful or as wasted.
