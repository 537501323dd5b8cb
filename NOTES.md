# Notes

## Open questions about the spec
- **Is a queue limit in packets or in bytes?** Here it counts packets, as a router's does. Rates and
  buckets are in bytes.
- **Is a delayed packet counted as passed too?** No. Passed means passed at once, so each packet is
  one of passed, delayed and dropped.
- **What happens to packets that are still waiting when the trace ends?** They leave when their
  tokens arrive, and count as delayed.
- **Who may see a trace?** The spec speaks of teams, but not of joining them. Anyone who can reach
  the service may sign up and start a team, and only a team's members see or change what it has.

## Rules that must always hold
1. On every channel, the bytes passed, delayed and dropped add up exactly to the bytes that I
   offered, and no packet is counted twice.
2. A bucket never has fewer than zero tokens, or more than its size.
3. A packet that's larger than its bucket is dropped at once, and holds up no other.
4. Delayed packets leave their channel in the order that they arrived.
5. A trace and setting that we've already replayed aren't replayed again, even after a restart.
6. A replay that was accepted gets finished, and another team's long replays don't block it.
7. Nobody outside my team sees or changes our traces and reports.
