# Telemetry shaping ledger

An HTTP service that replays recorded telemetry through a token bucket for each channel, and reports
which packets passed at once, which were delayed and for how long, and which were dropped. Replays
run in the background, taking turns between teams, and each report is kept, so a setting that you
come back to is answered at once.

## Run it

    stet build
    tmp/main

It listens on `HOST` (127.0.0.1) and `PORT` (8080), and keeps its data in the folder `DATA` (data).
Each team may keep `TEAM_BYTES` (100 GiB) of traces, and as much again of ledgers. The traces are in
`DATA/traces`, beside the store, so copy that folder too when you take a backup. Replays that are
running take up to about a third of `STET_MEMORY`, which by default is the machine's memory.

Anyone who can reach the service may sign up and start teams, and quotas are by team. So **everyone
who can reach it is trusted not to fill it.** Once its memory or its disk is full, every team's writes
get 507 until something is deleted.

Sign up, start a team, upload a trace and replay it:

    url=127.0.0.1:8080
    field() { python3 -c "import json, sys; print(json.load(sys.stdin)['$1'])"; }
    token=$(curl -s $url/join --json '{"name": "ann", "password": "a long password"}' | field token)
    api() { curl -s -H "Authorization: Bearer $token" "$@"; }

    team=$url/teams/$(api $url/teams --json '{"name": "Avionics"}' | field id)
    printf 'time_us,channel,bytes\n0,imu,100\n0,imu,10\n0,imu,20\n7,imu,101\n' > run.csv
    trace=$team/traces/$(api -X POST -T run.csv "$team/traces?name=hot-fire-1" | field id)
    while [ "$(api $trace | field status)" = checking ]; do sleep 1; done

    settings='{"imu": {"bytes_per_second": 1000, "bucket_bytes": 100, "queue_packets": 1}}'
    replay=$trace/replays/$(api $trace/replays --json "{\"settings\": $settings}" | field id)
    while [ "$(api $replay | field status)" = pending ]; do sleep 1; done
    api $replay | field report
    api $replay/ledger | gunzip

The **report** has, for each channel, the `packets` and `bytes` that were `offered`, `passed`,
`delayed` and `dropped`. It splits the last into `dropped_too_large` and `dropped_queue_full`, and
gives `max_delay_us`, `mean_delay_us` and `peak_queue_packets`. The **ledger** has every packet:

    time_us,channel,bytes,outcome,delay_us
    0,imu,100,passed,0
    0,imu,10,delayed,10000
    0,imu,20,dropped_queue_full,
    7,imu,101,dropped_too_large,

## Routes

TEAM stands for `/teams/:id`, TRACE for `TEAM/traces/:id`, and REPLAY for `TRACE/replays/:id`.

| Route | What it does |
|-|-|
| `POST /join`, `/login`, `/logout` | Signs up, in or out |
| `POST /teams`, `GET /teams` | Starts a team, or lists yours |
| `PUT TEAM/invitations/:name` | Invites someone, who accepts with `POST TEAM/join` |
| `GET TEAM/members`, `DELETE TEAM/members/:name` | Lists members, or removes one |
| `POST TEAM/traces?name=…` | Uploads a trace: 201, or 200 if the team has that file already |
| `GET TEAM/traces`, `GET TRACE` | A trace is `checking`, `ready` with its `channels`, or `invalid` with its `problem` |
| `GET TRACE/file` | Downloads it |
| `POST TRACE/replays` | Asks for a replay: 202 while it's pending, or 200 with the kept report |
| `GET TRACE/replays?limit=…&from=…` | Lists the settings that were tried, newest first. Pass `next` as `from` |
| `GET REPLAY` | A replay is `pending`, `done` with its `report`, or `over_quota` |
| `GET REPLAY/ledger` | Downloads the ledger, as gzipped CSV |
| `DELETE TRACE`, `DELETE REPLAY` | Deletes a trace with its replays, or one replay, even as it runs |

A trace is CSV, of up to 1 GiB and 1,000 channels, with the header `time_us,channel,bytes`. Times
are whole microseconds below 2^53, in order within each channel. A packet has 1 to 1,000,000 bytes.
A channel's name is a letter or digit, and then up to 63 of those or `_ - . /`.

Each of the trace's channels needs a `bytes_per_second` (1 to 10^12), a `bucket_bytes` (1 to 10^10)
and a `queue_packets` (0 or more). One replay's queues may hold 1,000,000 packets in all.

## What's proved, and what isn't

### Shaping a channel

**Proved,** for any setting and any packets:
- A channel starts with the setting that was asked for, a full bucket and nothing counted.
- A bucket's tokens stay between zero and its size, and each packet that's sent takes exactly its own.
- A packet that's larger than the bucket is dropped at once, and takes no tokens.
- A packet passes at once exactly when none is ahead of it and the bucket has its tokens.
- Any other waits, unless the packets that really have yet to leave already fill its queue.
- A delayed packet leaves at its first chance, and its delay is that wait, rounded up to a
  microsecond. Rounding aside, it's at most the time to fill the bucket once for each place in the
  queue.
- No packet leaves before it arrives, or before one that arrived earlier on its channel.
- In any stretch of time, a channel sends at most one bucket more than its rate allows.

### Replaying a trace

**Proved:**
- Each packet in a slice of a trace goes to its own channel, once and in order, and has one line in
  the ledger, with its outcome. Cutting a trace after a line loses no packet and repeats none.
- A report has a row for each channel, whose counts and delays are those of that channel's lines in
  the ledger. Passed, delayed and dropped add up exactly to what was offered, in packets and in
  bytes, and the two kinds of drop add up to what was dropped.
- Each slice is read from where the last one ended, until the end of the file.

These proofs are about calls that return, and stop at the job that joins the parts. It's **only
tested** that a valid trace is accepted and an invalid one refused, that the job hands the saved
settings and every slice to the replay, and that the ledger is stored whole, with one header.

It's also **proved** that a replay shares its pool of places only with traces of up to 2 MiB, or up to
eight times its own length. That the job asks for the right pool, and waits for nothing else, is **only
tested**.

### Saved data

**Proved for every route and job,** and also checked at each save:
- Only a team's members and its background jobs change its traces and replays. Only its members, and
  those who are joining by invitation, change a team.
- A replay starts with a setting for each channel of a valid trace, and each row of its report adds up.
- A finished report is never replaced, and a trace's file and the result of its check never change.
- A trace's replays are deleted with it, and a team that has traces doesn't end.

It's also **proved** that the step which finds or starts a replay queues one job if there's no such
replay or it was over the quota, and none if it's pending or done, and that no other route or job
starts one. It's **only tested** that the route takes that step, that the job names that replay, and
that the same trace and setting get the same id, in this release and the next.

**Only checked at each save:** a report matches what a separate pass counted in its trace, and a team
has at most 1,000 traces and 5,000 replays.

### Privacy

It's **proved** that adding, changing or removing a trace or a replay of a team that you aren't in
makes no difference to what you get, or how you're refused, when you read a trace or a replay or ask
for its file. That goes for the lists of traces and replays too, if you ask for another team's.

The proof is about the stored rows. It trusts each handler to pass the real caller, and says nothing
of timing, though teams share workers. For your own team's lists, for writes and for the routes about
teams, it's **only tested** that replies are the same whatever another team holds.

### Also only tested

- That an accepted trace is checked and an accepted replay is finished, through races, crashes and
  full disks, and the quotas of bytes.
- That the long checks and replays of 300 teams don't hold up another team's short ones. NOTES.md
  says when a replay waits for others of its own length.
- That replays with long queues wait for memory, and don't use up the server's.
- That a team with all the traces and replays that it may keep can still read and delete them. That's
  slow/full_team.py, which is run by hand.

The proofs take the store and Stet's other libraries at their word.
