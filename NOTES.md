# Notes

## Open questions about the spec
None.

## Rules that must always hold
1. On every channel, the bytes passed, delayed and dropped add up exactly to the bytes that I
   offered, and no packet is counted twice.
2. A bucket never has fewer than zero tokens, or more than its size.
3. A packet that's larger than its bucket, with its overhead, is dropped at once, and holds up no other.
4. Delayed packets leave their channel in the order that they arrived.
5. A trace and setting that we've already replayed aren't replayed again, even after a restart.
6. A replay that was accepted gets finished, and another team's long replays don't block it.
7. Nobody outside my team sees or changes our traces, reports and sizings.
8. A replay with the value that a sizing found meets my goal, and no smaller value does. A channel is
   unmet only if no allowed value meets its goal.
9. A trace and goals that we've already sized aren't sized again, even after a restart.
10. A sizing that was accepted gets finished, and another team's long work doesn't block it.
11. Every packet that's sent pays for its overhead exactly once.
12. If I give no overhead, I get the same answers as I did before there were overheads.
13. Starting the server never deletes a trace that nobody deleted, or a file that it didn't make.
14. Every member of a team can be removed from it, and can leave it, except the last one while it has
    traces.
15. A report or a sizing is never worked out from anything but the trace that I uploaded.

## Other rules
- A bucket starts full and refills continuously. A packet leaves whole, once it has all its tokens.
- A packet waits behind any that are already waiting, even if there are tokens for it.
- A full queue drops the packet that arrives. One that leaves at that same instant makes room first.
- Each packet is just one of passed, delayed and dropped. One that's still waiting when the trace ends
  leaves when its tokens arrive, and counts as delayed.
- Packets with the same time arrive in the order of their lines.
- Departures are exact. A reported delay is rounded up to a microsecond, and the mean of those, over
  the delayed packets alone, to the nearest.
- A trace may have CR LF line endings, blank lines and a byte order mark. A line has at most 200 bytes.
  The header has to be the first line, so a blank line before it makes the trace invalid.
- An invalid trace is kept until it's deleted. Replaying or sizing it, or one that's being checked,
  gets 409.
- A file that's uploaded again keeps its first name.
- A sound setting or goal for a channel that isn't in the trace is ignored. It isn't kept or shown,
  its queue doesn't count, and it doesn't make a new replay or sizing. A bad one gets 400.
- An overhead of 0 is the same as none, so both get the same replay or sizing. A null one gets 400.
- A report or a sizing is kept until it or its trace is deleted, and is reused only within its team.
- A trace's replays and sizings are deleted 100 at a time, so a `DELETE` that fails may have removed
  some.
- A team runs up to four replays at once, and its others wait. All teams' share four workers. One that
  waits takes none of the four, and no place, so a later one may start first.
- A replay waits for a place in one of eight pools, by its trace's length (up to 2 MiB, 16 MiB,
  128 MiB or 1 GiB) and by whether it may need over 2 MiB of memory, as queues of about 50,000
  packets do. A pool has a 24th of the memory limit, of which one team may take a quarter, and 512
  places, or fewer if the process can open under 8,192 files. So a replay may wait for others of about
  its own length. With 24 GiB, that takes 128 busy teams, or 8 whose queues all hold a million packets.
- Teams take turns at a pool. Other teams' replays pass one that doesn't fit only while it couldn't
  start anyway. A team's replays start in order if they share a pool and need the same whole number of
  MiB.
- Sizings wait by those three rules too, but have their own four for each team, four workers and eight
  pools. So no check or replay waits for a sizing to end, even in the same team.
- However many channels it has, a sizing takes no longer than about 40 replays of its trace.
- A team has up to two traces checked at once. All teams' checks share four more workers.
- A replay or a sizing that a restart or a disk fault interrupts stays pending, and begins again from
  the start.
- A start counts a file as kept if its name is a UUID, as an upload's is, and the store has no trace
  for it. A crash just as an upload ends can leave one, which stays. The count also includes the file
  of a trace that was deleted just before the server stopped, which is then removed.
- Each check, replay and sizing first compares its trace with the upload, on four more shared workers.
- A trace that's damaged before it has been checked stays `checking` until it's mended.
- A replay whose ledger would take the team's past `TEAM_BYTES` ends as `over_quota`, with no
  report. Asking for it again runs it again. A trace that's over the quota gets 403.
- A sizing makes no replay or ledger, and counts toward no quota but the number of sizings.
- A team may have 16 uploads under way, and each may take two hours.
- A team may have 1,000 traces, 5,000 replays, 1,000 sizings, and 1,000 members and invitations. A
  person may be in 100 teams.
- Every member may do everything in a team, including removing another. That withdraws any
  invitation to or from that person. A download that they've begun goes on to its end.
- A second invitation to the same person replaces the first, so removing its sender withdraws both.
- A team ends when its last member leaves, which they can do only once it has no traces.
- An older account that's named by an email address can log in, leave and be removed. Inviting it gets
  404.
- An account can't be deleted.
