# Notes

## Open questions about the spec
- **Is everyone who can reach the service trusted not to fill it?** Here quotas are by team, and
  anyone may sign up and start 100 teams. A team at its limits keeps about 1.7 GB of reports in
  memory and 200 GiB on disk, and has its own turns at the workers. Once memory or the disk is full,
  every team's writes get 507 until something is deleted. The alternatives are sign-up by invitation,
  or quotas by person.
- **May a replay wait for others of about its own length?** Here it may, once they've taken all of
  its pool's places or memory (see below). With 24 GiB, that takes 128 busy teams, or 8 whose queues
  all hold a million packets. To end that too, a replay would have to save its progress to disk, and
  give up its place between turns.
- **Is a queue limit in packets or in bytes?** Here it counts packets, as a router's does. Rates and
  buckets are in bytes.
- **Is a delayed packet counted as passed too?** No. Passed means passed at once, so each packet is
  one of passed, delayed and dropped.
- **What happens to packets that are still waiting when the trace ends?** They leave when their
  tokens arrive, and count as delayed.
- **Should a download stop when its member is removed?** Here one that has begun goes on to its end,
  and no other can begin.
- **Who may see a trace?** The spec speaks of teams, but not of joining them. Anyone who can reach
  the service may sign up and start a team, and only a team's members see or change what it has.

## Rules that must always hold
1. On every channel, the bytes passed, delayed and dropped add up exactly to the bytes that I
   offered, and no packet is counted twice.
2. A bucket never has fewer than zero tokens, or more than its size.
3. A packet that's larger than its bucket is dropped at once, and holds up no other.
4. Delayed packets leave their channel in the order that they arrived.
5. A trace and setting that we've already replayed aren't replayed again, even after a restart.
6. A replay that was accepted gets finished, and another team's long replays don't block it.
7. Nobody outside my team sees or changes our traces and reports.

## Other rules
- A bucket starts full and refills continuously. A packet leaves whole, once it has all its tokens.
- A packet waits behind any that are already waiting, even if there are tokens for it.
- A full queue drops the packet that arrives. One that leaves at that same instant makes room first.
- Packets with the same time arrive in the order of their lines.
- Departures are exact. A reported delay is rounded up to a microsecond, and the mean of those, over
  the delayed packets alone, to the nearest.
- A trace may have CR LF line endings, blank lines and a byte order mark. A line has at most 200 bytes.
- An invalid trace is kept until it's deleted. Replaying it, or one that's being checked, gets 409.
- A file that's uploaded again keeps its first name.
- A setting for a channel that isn't in the trace is ignored, and doesn't make a new replay.
- A report is kept until it or its trace is deleted, and is reused only within its team.
- A trace's replays are deleted 100 at a time, so a `DELETE` that fails may have removed some.
- A team runs up to four replays at once, and its others wait. All teams' share four workers.
- A replay waits for a place in one of eight pools, by its trace's length (up to 2 MiB, 16 MiB,
  128 MiB or 1 GiB) and by whether it may need over 2 MiB of memory, as queues of about 50,000
  packets do. A pool has a 24th of the memory limit, of which one team may take a quarter, and 512
  places, or fewer if the process can open under 8,192 files.
- A team has up to two traces checked at once. All teams' checks share four more workers.
- A replay that a restart or a disk fault interrupts stays pending, and begins again from the start.
- If a trace's file is missing, as after a restore without `DATA/traces`, its replays stay pending.
- A replay whose ledger would take the team's past `TEAM_BYTES` ends as `over_quota`, with no
  report. Asking for it again runs it again. A trace that's over the quota gets 403.
- A team may have 16 uploads under way, and each may take two hours.
- A team may have 1,000 traces, 5,000 replays, and 1,000 members and invitations. A person may be in
  100 teams.
- Every member may do everything in a team, including removing another. That withdraws any
  invitation to or from that person.
- A team ends when its last member leaves, which they can do only once it has no traces.
- An account can't be deleted.
