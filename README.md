# Telemetry shaping ledger

An HTTP service that replays recorded telemetry through a token bucket for each channel, and reports
which packets passed at once, which were delayed and for how long, and which were dropped. Replays
run in the background, taking turns between teams, and each report is kept, so a setting that you
come back to is answered at once. A sizing finds the least rate or bucket that each channel needs.

## Run it

    stet build
    tmp/main

It listens on `HOST` (127.0.0.1) and `PORT` (8080), and keeps its data in the folder `DATA` (data).
Each team may keep `TEAM_BYTES` (100 GiB) of traces, and as much again of ledgers. The traces are in
`DATA/traces`, beside the store, so copy that folder too when you take a backup. Replays that are
running take up to about a third of `STET_MEMORY`, which by default is the machine's memory, and
sizings about a sixth. They can take more of a small limit, so give it at least 1 GiB if queues hold
a million packets.

Anyone who can reach the service may sign up and start teams, and quotas are by team. So **everyone
who can reach it is trusted not to fill it.** Once its memory or its disk is full, every team's writes
get 507 until something is deleted.

Sign up, start a team, upload a trace, replay it and size it:

    url=127.0.0.1:8080
    field() { python3 -c "import json, sys; print(json.load(sys.stdin)['$1'])"; }
    token=$(curl -s $url/join --json '{"name": "ann", "password": "a long password"}' | field token)
    api() { curl -s -H "Authorization: Bearer $token" "$@"; }

    team=$url/teams/$(api $url/teams --json '{"name": "Avionics"}' | field id)
    printf 'time_us,channel,bytes\n0,imu,100\n0,imu,10\n0,imu,20\n7,imu,101\n' > run.csv
    trace=$team/traces/$(api -X POST -T run.csv "$team/traces?name=hot-fire-1" | field id)
    while [ "$(api $trace | field status)" = checking ]; do sleep 1; done

    settings='{"imu": {"bytes_per_second": 1000, "bucket_bytes": 100, "queue_packets": 1}}'
    replay=$trace/replays/$(api $trace/replays --json "{\"settings\": $settings}" | field id)
    while [ "$(api $replay | field status)" = pending ]; do sleep 1; done
    api $replay | field report
    api $replay/ledger | gunzip

    goals='{"imu": {"bucket_bytes": 120, "queue_packets": 2, "max_delay_us": 10000}}'
    sizing=$trace/sizings/$(api $trace/sizings --json "{\"goals\": $goals}" | field id)
    while [ "$(api $sizing | field status)" = pending ]; do sleep 1; done
    api $sizing | field result

The **report** has, for each channel, the `packets` and `bytes` that were `offered`, `passed`,
`delayed` and `dropped`. It splits the last into `dropped_too_large` and `dropped_queue_full`, and
gives `max_delay_us`, `mean_delay_us` and `peak_queue_packets`. The **ledger** has every packet:

    time_us,channel,bytes,outcome,delay_us
    0,imu,100,passed,0
    0,imu,10,delayed,10000
    0,imu,20,dropped_queue_full,
    7,imu,101,dropped_too_large,

A **goal** gives a channel's rate or its bucket, and the sizing finds the least whole value of the
other with which a replay drops nothing, and delays nothing by more than `max_delay_us`. The
**result**'s `settings` can be replayed as they stand:

    {"settings": {"imu": {"bytes_per_second": 11093, "bucket_bytes": 120, "queue_packets": 2}},
     "unmet": {}, "total_bytes_per_second": 11093}

If no allowed value will do, the channel is in `unmet` instead, with its `largest_packet_bytes` and a
`reason`, and there's no total. The reason is `packet_too_large` if the given bucket is smaller than
that packet with its overhead, and otherwise `out_of_range`.

A trace records payloads, so a channel's setting or goal may have **`overhead_bytes`** for the framing
that each packet also carries. To be sent, a packet needs and takes tokens for its own bytes plus that
overhead, and it's `dropped_too_large` if the two don't fit the bucket. Bytes in reports and ledgers,
and `largest_packet_bytes`, stay as the trace recorded them. A sizing allows for the overhead, and the
setting that it finds carries it. With `"overhead_bytes": 8` in the goal above, that's

    {"bytes_per_second": 857143, "bucket_bytes": 120, "queue_packets": 2, "overhead_bytes": 8}

The default is 0, and a setting or a goal shows the field only if it's above that.

## Routes

TEAM stands for `/teams/:id`, TRACE for `TEAM/traces/:id`, REPLAY for `TRACE/replays/:id`, and SIZING
for `TRACE/sizings/:id`.

| Route | What it does |
|-|-|
| `POST /join`, `/login`, `/logout` | Signs up, in or out |
| `POST /teams`, `GET /teams` | Starts a team, or lists yours |
| `PUT TEAM/invitations/:name` | Invites someone, who accepts with `POST TEAM/join` |
| `GET TEAM/members`, `DELETE TEAM/members/:name` | Lists members, or removes one |
| `POST TEAM/traces?name=…` | Uploads a trace: 201, or 200 if the team has that file already |
| `GET TEAM/traces`, `GET TRACE` | A trace is `checking`, `ready` with its `channels`, or `invalid` with its `problem` |
| `GET TRACE/file` | Downloads it |
| `POST TRACE/replays` | Asks for a replay: 202 while it's pending, or 200 with the kept report |
| `GET TRACE/replays?limit=…&from=…` | Lists the settings that were tried, newest first. Pass `next` as `from` |
| `GET REPLAY` | A replay is `pending`, `done` with its `report`, or `over_quota` |
| `GET REPLAY/ledger` | Downloads the ledger, as gzipped CSV |
| `POST TRACE/sizings` | Asks for a sizing: 202 while it's pending, or 200 with the kept result |
| `GET TRACE/sizings?limit=…&from=…` | Lists them, newest first, each with its `goals` and any `total_bytes_per_second` |
| `GET SIZING` | A sizing is `pending`, or `done` with its `result` |
| `DELETE REPLAY`, `DELETE SIZING` | Deletes one, even as it runs |
| `DELETE TRACE` | Deletes a trace with its replays and sizings |

A trace is CSV, of up to 1 GiB and 1,000 channels, with the header `time_us,channel,bytes`. Times
are whole microseconds below 2^53, in order within each channel. A packet has 1 to 1,000,000 bytes.
A channel's name is a letter or digit, and then up to 63 of those or `_ - . /`.

Each of the trace's channels needs a `bytes_per_second` (1 to 10^12), a `bucket_bytes` (1 to 10^10)
and a `queue_packets` (0 or more), and may have an `overhead_bytes` (0 to 65,535). One replay's queues
may hold 1,000,000 packets in all. A goal has the same limits, with just one of the first two, and a
`max_delay_us` (0 to 10^15).

## What's proved, and what isn't

### Shaping a channel

**Proved,** for any setting and any packets:
- A channel starts with the setting that was asked for, a full bucket and nothing counted.
- A bucket's tokens stay between zero and its size. Each packet that's sent takes exactly those for its
  own bytes and one overhead, and a dropped one takes none.
- What a channel sends is the bytes that it counts as passed or delayed, and one overhead for each of
  those packets.
- A packet that's larger than the bucket, with its overhead, is dropped at once.
- A packet passes at once exactly when none is ahead of it and the bucket has its tokens.
- Any other waits, unless the packets that really have yet to leave already fill its queue.
- A delayed packet leaves at its first chance, and its delay is that wait, rounded up to a
  microsecond. Rounding aside, it's at most the time to fill the bucket once for each place in the
  queue.
- No packet leaves before it arrives, or before one that arrived earlier on its channel.
- In any stretch of time, a channel sends at most one bucket more than its rate allows, overheads
  included.

### Replaying a trace

**Proved:**
- Each packet in a slice of a trace goes to its own channel, once and in order, and has one line in
  the ledger, with its outcome. Cutting a trace after a line loses no packet and repeats none.
- A report has a row for each channel, whose counts and delays are those of that channel's lines in
  the ledger. Passed, delayed and dropped add up exactly to what was offered, in packets and in
  bytes, and the two kinds of drop add up to what was dropped.
- Each slice is read from where the last one ended, until the end of the file.

These proofs are about calls that return, and stop at the job that joins the parts. It's **only
tested** that a valid trace is accepted and an invalid one refused, that the job hands the saved
settings and every slice to the replay, and that the ledger is stored whole, with one header.

It's also **proved** that a replay or a sizing shares its pool of places only with traces of up to
2 MiB, or up to eight times its own length. That the job asks for the right pool, and waits for nothing
else, is **only tested**.

### Sizing a trace

**Proved,** for any goals and any trace, so long as each pass reads the same packets:
- A setting that's found has what its goal gave, including its overhead. A replay's report with it has
  no drop on that channel and no delay over the goal's, and that's so of no smaller value.
- A channel is unmet only if no allowed value meets its goal. Its largest packet and its reason are
  right.
- Each channel gets one answer, which depends on no other channel.
- It takes at most 40 passes over the trace, however many channels there are.

These too are about calls that return, and stop at the job. It's **only tested** that the job hands the
saved goals and the whole trace to each pass, that the reply shows those answers and their total, and
that a sizing takes no longer than about 40 replays.

### Saved data

**Proved for every route and job,** and also checked at each save:
- Only a team's members and its background jobs change its traces, replays and sizings. Only its
  members, and those who are joining by invitation, change a team.
- A replay starts with a setting for each channel of a valid trace, and each row of its report adds up.
- A sizing starts with a goal for each channel of a valid trace.
- A finished report or sizing is never replaced, and a trace's file and the result of its check never
  change.
- A trace's replays and sizings are deleted with it, and a team that has traces doesn't end.

It's also **proved** that the step which finds or starts a replay queues one job if there's no such
replay or it was over the quota, and none if it's pending or done, and that no other route or job
starts one. It's **only tested** that the route takes that step, that the job names that replay, and
that the same trace and setting get the same id, in this release and the next. Sizings have the same
proof and the same tests, and are never over a quota of bytes.

**Only checked at each save:** a report matches what a separate pass counted in its trace, and a team
has at most 1,000 traces, 5,000 replays and 1,000 sizings.

### Privacy

It's **proved** that adding, changing or removing a trace, a replay or a sizing of a team that you
aren't in makes no difference to what you get, or how you're refused, when you read one or ask for its
file. That goes for their lists too, if you ask for another team's.

The proof is about the stored rows. It trusts each handler to pass the real caller, and says nothing
of timing, though teams share workers. For your own team's lists, for writes and for the routes about
teams, it's **only tested** that replies are the same whatever another team holds.

### Also only tested

- That an accepted trace is checked and an accepted replay or sizing is finished, through races,
  crashes and full disks, and the quotas of bytes.
- That a setting or a goal with no overhead is shown as it was before there were overheads, and has
  the same id and the same answers.
- That the long checks, replays and sizings of 300 teams don't hold up another team's short ones.
  NOTES.md says when one waits for others of its own length.
- That no check or replay waits for a sizing to end, and that a sizing stops when it's deleted.
- That replays and sizings with long queues wait for memory, and don't use up the server's.
- That a team with all the traces, replays and sizings that it may keep can still read and delete
  them, and that the largest trace can be sized. Those are in slow/, and are run by hand.

The proofs take the store and Stet's other libraries at their word.
