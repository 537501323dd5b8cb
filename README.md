# Telemetry shaping ledger

An HTTP service that replays recorded telemetry through a token bucket for each channel, and reports
which packets passed at once, which were delayed and for how long, and which were dropped. Replays
run in the background, taking turns between teams, and each report is kept, so a setting that you
come back to is answered at once. A sizing finds the least rate or bucket that each channel needs.

## Run it

    stet build
    tmp/main

It listens on `HOST` (127.0.0.1) and `PORT` (8080), and keeps its data in the folder `DATA` (data).
Each team may keep `TEAM_BYTES` (100 GiB) of traces, and as much again of ledgers. The traces are in
`DATA/traces`, beside the store, so copy that folder too when you take a backup. Replays that are
running take up to about a third of `STET_MEMORY`, which by default is the machine's memory, and
sizings about a sixth. They can take more of a small limit, so give it at least 1 GiB if queues hold
a million packets.

From `DATA/traces`, the server removes only the files of deleted traces, and of uploads that were
refused or cut short. If it starts with no store, or an older one, it keeps the traces that it doesn't
know, and logs how many. They work again once the right store is back.

Anyone who can reach the service may sign up and start teams, and quotas are by team. So **everyone
who can reach it is trusted not to fill it.** Once its memory or its disk is full, every team's writes
get 507 until something is deleted.

Sign up, start a team, upload a trace, replay it and size it:

    url=127.0.0.1:8080
    field() { python3 -c "import json, sys; print(json.load(sys.stdin)['$1'])"; }
    token=$(curl -s $url/join --json '{"name": "ann", "password": "a long password"}' | field token)
    api() { curl -s -H "Authorization: Bearer $token" "$@"; }

    team=$url/teams/$(api $url/teams --json '{"name": "Avionics"}' | field id)
    printf 'time_us,channel,bytes\n0,imu,100\n0,imu,10\n0,imu,20\n7,imu,101\n' > run.csv
    trace=$team/traces/$(api -X POST -T run.csv "$team/traces?name=hot-fire-1" | field id)
    while [ "$(api $trace | field status)" = checking ]; do sleep 1; done

    settings='{"imu": {"bytes_per_second": 1000, "bucket_bytes": 100, "queue_packets": 1}}'
    replay=$trace/replays/$(api $trace/replays --json "{\"settings\": $settings}" | field id)
    while [ "$(api $replay | field status)" = pending ]; do sleep 1; done
    api $replay | field report
    api $replay/ledger | gunzip

    goals='{"imu": {"bucket_bytes": 120, "queue_packets": 2, "max_delay_us": 10000}}'
    sizing=$trace/sizings/$(api $trace/sizings --json "{\"goals\": $goals}" | field id)
    while [ "$(api $sizing | field status)" = pending ]; do sleep 1; done
    api $sizing | field result

The **report** has, for each channel, the `packets` and `bytes` that were `offered`, `passed`,
`delayed` and `dropped`. It splits the last into `dropped_too_large` and `dropped_queue_full`, and
gives `max_delay_us`, `mean_delay_us` and `peak_queue_packets`. The **ledger** has every packet:

    time_us,channel,bytes,outcome,delay_us
    0,imu,100,passed,0
    0,imu,10,delayed,10000
    0,imu,20,dropped_queue_full,
    7,imu,101,dropped_too_large,

A ledger may be several gzip streams joined together. `gunzip` and Python's `gzip` read them all, but
some readers, such as Python's `zlib.decompress`, silently stop after the first.

A **goal** gives a channel's rate or its bucket, and the sizing finds the least whole value of the
other with which a replay drops nothing, and delays nothing by more than `max_delay_us`. The
**result**'s `settings` can be replayed as they stand:

    {"settings": {"imu": {"bytes_per_second": 11093, "bucket_bytes": 120, "queue_packets": 2}},
     "unmet": {}, "total_bytes_per_second": 11093}

If no allowed value will do, the channel is in `unmet` instead, with its `largest_packet_bytes` and a
`reason`, and there's no total. The reason is `packet_too_large` if the given bucket is smaller than
that packet with its overhead, and otherwise `out_of_range`.

A trace records payloads, so a channel's setting or goal may have **`overhead_bytes`** for the framing
that each packet also carries. To be sent, a packet needs and takes tokens for its own bytes plus that
overhead, and it's `dropped_too_large` if the two don't fit the bucket. Bytes in reports and ledgers,
and `largest_packet_bytes`, stay as the trace recorded them. A sizing allows for the overhead, and the
setting that it finds carries it. With `"overhead_bytes": 8` in the goal above, that's

    {"bytes_per_second": 857143, "bucket_bytes": 120, "queue_packets": 2, "overhead_bytes": 8}

The default is 0, and a setting or a goal shows the field only if it's above that.

If a trace's file is missing, or isn't what you uploaded, a replay or a sizing ends as
**`trace_damaged`**, with no report, ledger or result. Upload the original again to mend it, and then
ask again. The trace keeps its id, name, reports and sizings. **Downloads aren't checked,** so you get
a damaged trace as it's stored, and 500 for a missing one.

## Routes

TEAM stands for `/teams/:id`, TRACE for `TEAM/traces/:id`, REPLAY for `TRACE/replays/:id`, and SIZING
for `TRACE/sizings/:id`.

| Route | What it does |
|-|-|
| `POST /join`, `/login`, `/logout` | Signs up, in or out |
| `POST /teams`, `GET /teams` | Starts a team, or lists yours |
| `PUT TEAM/invitations/:name` | Invites someone, who accepts with `POST TEAM/join` |
| `GET TEAM/members`, `DELETE TEAM/members/:name` | Lists members, or removes one |
| `POST TEAM/traces?name=…` | Uploads a trace: 201, or 200 if the team has that file already, which mends the stored copy |
| `GET TEAM/traces`, `GET TRACE` | A trace is `checking`, `ready` with its `channels`, or `invalid` with its `problem` |
| `GET TRACE/file` | Downloads it, without checking it |
| `POST TRACE/replays` | Asks for a replay: 202 while it's pending, or 200 with the kept report |
| `GET TRACE/replays?limit=…&from=…` | Lists the settings that were tried, newest first. Pass `next` as `from` |
| `GET REPLAY` | A replay is `pending`, `done` with its `report`, `over_quota` or `trace_damaged` |
| `GET REPLAY/ledger` | Downloads the ledger, as gzipped CSV |
| `POST TRACE/sizings` | Asks for a sizing: 202 while it's pending, or 200 with the kept result |
| `GET TRACE/sizings?limit=…&from=…` | Lists them, newest first, each with its `goals` and any `total_bytes_per_second` |
| `GET SIZING` | A sizing is `pending`, `done` with its `result`, or `trace_damaged` |
| `DELETE REPLAY`, `DELETE SIZING` | Deletes one, even as it runs |
| `DELETE TRACE` | Deletes a trace with its replays and sizings |

A new account's name can't be an email address, since the service can't confirm one. Any name that has
an `@` counts as one, unless it begins with `@`. Percent-encode a name in a path.

A trace is CSV, of up to 1 GiB and 1,000 channels, with the header `time_us,channel,bytes`. Times
are whole microseconds below 2^53, in order within each channel. A packet has 1 to 1,000,000 bytes.
A channel's name is a letter or digit, and then up to 63 of those or `_ - . /`.

Each of the trace's channels needs a `bytes_per_second` (1 to 10^12), a `bucket_bytes` (1 to 10^10)
and a `queue_packets` (0 or more), and may have an `overhead_bytes` (0 to 65,535). One replay's queues
may hold 1,000,000 packets in all. A goal has the same limits, with just one of the first two, and a
`max_delay_us` (0 to 10^15).

## What's proved, and what isn't

The proofs share three limits:
- They say that an answer is right, and not that one comes. That work gets finished is only tested.
- They cover the store's records, and **not the files on disk.** Keeping and removing the files of
  traces and ledgers is only tested.
- They take the store and Stet's other libraries at their word.

### Shaping a channel

**Proved,** for any setting and any packets in order of time:
- A channel starts with the setting that it's given, a full bucket and nothing counted.
- A bucket's tokens stay between zero and its size. Each packet that's sent takes exactly those for its
  own bytes and one overhead, and a dropped one takes none.
- What a channel sends is the bytes that it counts as passed or delayed, and one overhead for each of
  those packets.
- A packet that's larger than the bucket, with its overhead, is dropped at once.
- A packet passes at once exactly when none is ahead of it and the bucket has its tokens.
- Any other packet waits, or is dropped if the queue is full of packets that have yet to leave.
- A delayed packet leaves at its first chance, and its delay is that wait, rounded up to a
  microsecond. Rounding aside, it's at most the time to fill the bucket once for each place in the
  queue.
- No packet leaves before it arrives, or before one that arrived earlier on its channel.
- In any stretch of time, a channel sends at most one bucket more than its rate allows, overheads
  included.

### Replaying a trace

A trace is read a slice at a time. **Proved:**
- Each slice begins where the last one ended, until the end of the file. Cutting a trace after a line
  loses no packet and repeats none.
- Each packet in a slice goes to its own channel, once and in order, and has one line in the ledger,
  with its outcome.
- A report has a row for each channel, whose packets, bytes and delays are those of that channel's lines
  in the ledger.
- Passed, delayed and dropped add up exactly to what was offered, in packets and in bytes, and the two
  kinds of drop add up to what was dropped.

### Sizing a trace

A sizing reads its trace several times. **Proved,** for any goals, if it reads the same packets each time:
- A setting that's found keeps the rate or bucket, the queue and the overhead that its goal gave.
- A replay with that setting drops nothing on that channel, and delays nothing by more than the goal
  allows. No smaller value would do.
- A channel is unmet only if no allowed value meets its goal. Its largest packet and its reason are
  right.
- Each channel gets one answer, which depends on no other channel.
- Reading the trace 40 times is enough, however many channels there are.

### Damaged traces

It's **proved** that, apart from downloads, only the code that reads slices calls the function that
opens a trace. That what it reads is what you uploaded is **checked on every read,** by SHA-256: the
whole file first, and then each slice again, in each pass.

It's **only tested** that this finds damage, that the work then ends as `trace_damaged`, and that
uploading the trace again mends it.

### From the request to the reply

The code that joins those parts is **only tested:**
- A valid trace is accepted, and an invalid one is refused.
- Settings and goals, with their overheads, are read as you sent them, and bad ones get 400.
- A replay or a sizing is given those settings or goals, and the whole trace.
- The ledger is stored whole, with one header.
- Replies show the report or result that was worked out, and a sizing's total is right.

### Saved data

**Proved for every route and background job,** and also checked at each save:
- Only a team's members change its traces, replays and sizings. The server's own jobs can only record
  the progress of a check, a replay or a sizing.
- Only its members, and those who are joining by invitation, change a team.
- A replay starts with a setting for each channel of a valid trace, and each row of its report adds up.
- A sizing starts with a goal for each channel of a valid trace.
- A finished report or sizing is never replaced.
- A trace's record always names the same file, and the result of its check never changes.
- A trace's replays and sizings are deleted with it, and a team that has traces doesn't end.

**Only checked at each save:** a report has the packets and bytes that the trace's check counted, and
a team has at most 1,000 traces, 5,000 replays and 1,000 sizings.

### Reusing work

One function starts every replay, and one every sizing. It's **proved** that each queues no job for an
id that's pending or done, and otherwise exactly one.

It's **only tested** that the routes call those functions, that the job runs what was asked for, just
once, and that the same trace with the same settings or goals gets the same id, in this release and the
next.

### Privacy

**Proved:** if you aren't in a team, its traces, replays and sizings make no difference to what you get,
or how you're refused, when you:
- read a trace, a replay or a sizing, or ask for a trace's file or a ledger
- list the traces, replays or sizings of a team that you aren't in

For your own team's lists, for writes and for the routes about teams, that's **only tested**. Nothing is
claimed about timing, and teams do share workers.

Here and under Saved data, the proofs go by a team's list of members. It's **only tested** that each
route knows who's calling, and that inviting, joining and removing keep that list right.

### Waiting for other work

A replay or a sizing waits for a place in a pool, as NOTES.md explains. It's **proved** that the rule
for choosing a pool puts a trace only with those of up to 2 MiB, or up to eight times its own length.

**Only tested:**
- A job asks for the right pool, and waits for nothing else.
- The long checks, replays and sizings of 300 teams don't hold up another team's short ones.
- Work that's waiting for memory doesn't hold up its team's work that could start.
- A team runs at most four replays and four sizings at once, and teams take turns at a pool.
- No check or replay waits for a sizing to end, and a sizing stops when it's deleted.
- Replays and sizings with long queues wait for memory, and don't use up the server's.
- A sizing takes no longer than about 40 replays.

### Also only tested

- An accepted trace is checked, and an accepted replay or sizing is finished, through races, crashes and
  full disks.
- Whoever can sign up can be invited, can be removed and can leave.
- A start deletes no trace, and no file of your own in `DATA/traces`, whichever store it finds.
- A team's traces and ledgers stay within `TEAM_BYTES`.
- A setting or a goal with no overhead is shown as it was before there were overheads, and has the same
  id and the same answers.
- A team with all the traces, replays and sizings that it may keep can still read and delete them, and
  the largest trace can be sized. Those tests are in slow/, and are run by hand.
