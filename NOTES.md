# Notes

## Rules that must always hold
1. On every channel, the bytes passed, delayed and dropped add up exactly to the bytes that I
   offered, and no packet is counted twice.
2. A bucket never has fewer than zero tokens, or more than its size.
3. A packet that's larger than its bucket, with its overhead, is dropped at once, and holds up no other.
4. Delayed packets leave their channel in the order that they arrived.
5. A replay or a sizing that we already have isn't run again for the same trace and the same settings
   or goals, even after a restart.
6. A replay or a sizing that was accepted gets finished, and another team's long work doesn't block it.
7. Nobody outside my team sees or changes our traces, reports and sizings.
8. A replay of the same trace with the value that a sizing found meets my goal, and no smaller value
   does. A channel is unmet only if no allowed value meets its goal.
9. Every packet that's sent pays for its overhead exactly once.
10. Starting the server never deletes a trace that nobody deleted, or a file that it didn't make.
11. Every member of a team can be removed from it, and can leave it, except the last one while it has
    traces.
12. A report or a sizing is never worked out from anything but the trace that I uploaded.

## Other rules

### Shaping
- A bucket refills continuously. A packet leaves whole, once it has all its tokens.
- A packet that leaves a full queue makes room for one that arrives at that same instant.
- Each packet is just one of passed, delayed and dropped. One that's still waiting when the trace ends
  leaves when its tokens arrive, and counts as delayed.
- Packets with the same time arrive in the order of their lines.
- Departures are exact, and only reported delays are rounded up. The mean of those is over the delayed
  packets alone, and is rounded to the nearest microsecond.

### Traces
- A trace may have CR LF line endings, blank lines and a byte order mark. A line has at most 200 bytes.
  A blank line before the header makes the trace invalid.
- An invalid trace is kept until it's deleted. Replaying or sizing it, or one that's being checked,
  gets 409.
- A trace that's damaged before it has been checked stays `checking` until it's mended.
- A trace's replays and sizings are deleted 100 at a time, so a `DELETE` that fails may have removed
  some.
- A start counts a file as kept if its name is a UUID, as an upload's is, and the store has no trace
  for it. A crash just as an upload ends can leave one, which stays. The count also includes the file
  of a trace that was deleted just before the server stopped, which is then removed.

### Replays and sizings
- A sound setting or goal for a channel that isn't in the trace is ignored. It isn't kept or shown,
  its queue doesn't count, and it doesn't make a new replay or sizing. A bad one gets 400.
- An overhead of 0 gets the same replay or sizing as none. A null one gets 400.
- A report or a sizing is kept until it or its trace is deleted, and is reused only within its team.
- A replay or a sizing that a restart or a disk fault interrupts stays pending, and begins again from
  the start.

### Waiting
- Each check, replay and sizing first compares its trace with the upload. All teams share four workers
  for comparisons, four for checks, four for replays and four for sizings.
- A team has up to two traces checked at once.
- A replay waits for a place in one of eight pools, by its trace's length (up to 2 MiB, 16 MiB,
  128 MiB or 1 GiB) and by whether it may need over 2 MiB of memory, as queues of about 50,000
  packets do. A pool has a 24th of the memory limit, of which one team may take a quarter, and 512
  places, or fewer if the process can open under 8,192 files. So a replay may wait for others of about
  its own length. With 24 GiB, that takes 128 busy teams, or 8 whose queues all hold a million packets.
- A replay that waits takes no place, and isn't one of the four that its team may run, so a later one
  may start first. Other teams' replays pass one that doesn't fit only while it couldn't start anyway.
  A team's replays start in order if they share a pool and need the same whole number of MiB.
- Sizings wait by those two rules too, in eight pools of their own.

### Quotas and limits
- A replay whose ledger would take the team's past `TEAM_BYTES` ends as `over_quota`, with no
  report. Asking for it again runs it again.
- A new trace that's over the quota gets 403. Mending a trace needs no room.
- A sizing makes no replay or ledger, and counts toward no quota but the number of sizings.
- A team may have 16 uploads under way, and each may take two hours. One more gets 429.
- A team may have 1,000 members and invitations. A person may be in 100 teams.

### Teams and accounts
- Every member may do everything in a team, including removing another. That withdraws any
  invitation to or from that person. A download that they've begun goes on to its end.
- A second invitation to the same person replaces the first, so removing its sender withdraws both.
- A team ends when its last member leaves.
- An older account that's named by an email address can log in, but inviting it gets 404.
- An account can't be deleted.
