# Telemetry shaping ledger

This HTTP service helps engineers size a vehicle's telemetry downlink before flight. Each channel of the
downlink sends through a token bucket, so you have to choose its rate, its bucket size and the length
of its queue. You upload a **trace**, which is a recording of the packets in a test run, and then ask
either of two questions:

- A **replay** tells you what given settings would do to the trace: which packets pass at once, which
  are delayed and for how long, and which are dropped.
- A **sizing** finds the least rate or bucket with which each channel drops nothing, and delays nothing
  for longer than you allow.

Both run in the background, taking turns between teams. Their answers are kept, so a question that you
come back to is answered at once.

## A first run

A trace is a CSV file with a line for each packet. The line has the packet's time in microseconds, its
channel and its size in bytes. This example needs bash, curl and Python. From the project's folder,
build the server, start it on an empty folder, and write a trace:

```sh
stet build
demo=$(mktemp -d)
DATA=$demo/data tmp/main > $demo/log 2>&1 &
url=127.0.0.1:8080
until curl -sf -o /dev/null $url/healthz; do sleep 1; done

cat > $demo/run.csv <<END
time_us,channel,bytes
0,imu,100
0,imu,10
0,imu,20
7,imu,101
END
```

Sign up, start a team, upload the trace, and wait until it has been checked:

```sh
field() { python3 -c "import json, sys; print(json.load(sys.stdin)['$1'])"; }
api() { curl -s -H "Authorization: Bearer $token" "$@"; }
wait_for() { while api $1 | field status | grep -qE 'checking|pending'; do sleep 1; done; }

token=$(curl -s $url/join --json '{"name": "ann", "password": "a long password"}' | field token)
team=$url/teams/$(api $url/teams --json '{"name": "Avionics"}' | field id)
trace=$team/traces/$(api -X POST -T $demo/run.csv "$team/traces?name=hot-fire-1" | field id)
wait_for $trace
```

Replay it at 1,000 bytes a second, with a bucket of 100 bytes and a queue of one packet:

```sh
settings='{"imu": {"bytes_per_second": 1000, "bucket_bytes": 100, "queue_packets": 1}}'
replay=$trace/replays/$(api $trace/replays --json "{\"settings\": $settings}" | field id)
wait_for $replay
api $replay | field report
api $replay/ledger | gunzip
```

That prints the **report**, which sums up each channel, and then the **ledger**, which has every packet:

    time_us,channel,bytes,outcome,delay_us
    0,imu,100,passed,0
    0,imu,10,delayed,10000
    0,imu,20,dropped_queue_full,
    7,imu,101,dropped_too_large,

Now allow a larger bucket and queue, and ask for the least rate that delays nothing by more than 10 ms.
Then stop the server:

```sh
goals='{"imu": {"bucket_bytes": 120, "queue_packets": 2, "max_delay_us": 10000}}'
sizing=$trace/sizings/$(api $trace/sizings --json "{\"goals\": $goals}" | field id)
wait_for $sizing
api $sizing
kill $!
```

The reply has this `result`, whose `settings` can be replayed as they stand:

    {"settings": {"imu": {"bytes_per_second": 11093, "bucket_bytes": 120, "queue_packets": 2}},
     "unmet": {}, "total_bytes_per_second": 11093}

## A sizing has no margin

**A sizing holds only for the trace that was sized.** It finds the very least that will do for those
packets, so another run of the same vehicle may lose some. Settings that were sized on one ten-minute
trace dropped 3 to 13 packets of a bursty channel on each of three others.

The rate can even be below the channel's average, because the bucket starts full and has only to last
until the trace ends. A steady 48,000 bytes a second was sized at 47,988. To see this in small, size
eleven packets of 100 bytes, 100 ms apart, with a bucket of 200 and no queue or delay. They come at
1,000 bytes a second, but the rate that's found is 900, which would drop a twelfth packet.

So add a margin of your own, and replay other traces with the settings that you mean to fly.

## Traces, settings and goals

A **trace** may have up to 1 GiB and 1,000 channels. Its times are whole microseconds below 2^53, and
are in order within each channel. A packet has 1 to 1,000,000 bytes. A channel's name is a letter or
digit, and then up to 63 of those or `_ - . /`.

A replay needs a **setting** for each of the trace's channels, and a sizing needs a **goal** for each.
A goal gives either the rate or the bucket, and the sizing finds the least whole value of the other.

| Field | Range | In a setting | In a goal |
|-|-|-|-|
| `bytes_per_second` | 1 to 10^12 | Needed | This or the bucket |
| `bucket_bytes` | 1 to 10^10 | Needed | This or the rate |
| `queue_packets` | 0 or more, and 1,000,000 for all channels together | Needed | Needed |
| `max_delay_us` | 0 to 10^15 | Not allowed | Needed |
| `overhead_bytes` | 0 to 65,535 | Optional | Optional |

A **report** gives each channel's `packets` and `bytes` that were `offered`, `passed`, `delayed` and
`dropped`. It splits the last into `dropped_too_large` and `dropped_queue_full`, and also gives
`max_delay_us`, `mean_delay_us` and `peak_queue_packets`.

A **ledger** may be several gzip streams joined together. `gunzip` and Python's `gzip` read them all,
but some readers, such as Python's `zlib.decompress`, silently stop after the first.

If no allowed value meets a channel's goal, the **result** has it in `unmet`, with its
`largest_packet_bytes` and a `reason`, and has no total. The reason is `packet_too_large` if the given
bucket is smaller than that packet with its overhead, and otherwise `out_of_range`.

A trace records payloads, so use **`overhead_bytes`** for the framing that each packet also carries. To
be sent, a packet takes tokens for its own bytes plus that overhead, and it's `dropped_too_large` if
the two don't fit the bucket. Bytes in reports and ledgers, and `largest_packet_bytes`, stay as the
trace recorded them. The default is 0, and a reply shows the field only if it's above that. A sizing
allows for the overhead, so with `"overhead_bytes": 8` in the example's goal, it finds this setting:

    {"bytes_per_second": 857143, "bucket_bytes": 120, "queue_packets": 2, "overhead_bytes": 8}

## Routes

TEAM stands for `/teams/:id`, TRACE for `TEAM/traces/:id`, REPLAY for `TRACE/replays/:id`, and SIZING
for `TRACE/sizings/:id`.

| Route | What it does |
|-|-|
| `POST /join`, `/login`, `/logout` | Signs up, in or out |
| `POST /teams`, `GET /teams` | Starts a team, or lists yours |
| `PUT TEAM/invitations/:name` | Invites someone, who accepts with `POST TEAM/join` |
| `GET TEAM/members`, `DELETE TEAM/members/:name` | Lists members, or removes one |
| `POST TEAM/traces?name=…` | Uploads a trace: 201, or 200 if the team has that file already, which mends the stored copy |
| `GET TEAM/traces`, `GET TRACE` | A trace is `checking`, `ready` with its `channels`, or `invalid` with its `problem` |
| `GET TRACE/file` | Downloads it, without checking it |
| `POST TRACE/replays` | Asks for a replay: 202 while it's pending, or 200 with the kept report |
| `GET TRACE/replays?limit=…&from=…` | Lists the settings that were tried, newest first. Pass `next` as `from` |
| `GET REPLAY` | A replay is `pending`, `done` with its `report`, `over_quota` or `trace_damaged` |
| `GET REPLAY/ledger` | Downloads the ledger, as gzipped CSV |
| `POST TRACE/sizings` | Asks for a sizing: 202 while it's pending, or 200 with the kept result |
| `GET TRACE/sizings?limit=…&from=…` | Lists them, newest first, each with its `goals` and any `total_bytes_per_second` |
| `GET SIZING` | A sizing is `pending`, `done` with its `result`, or `trace_damaged` |
| `DELETE REPLAY`, `DELETE SIZING` | Deletes one, even as it runs |
| `DELETE TRACE` | Deletes a trace with its replays and sizings |

A new account's name can't be an email address, since the service can't confirm one. Any name that has
an `@` counts as one, unless it begins with `@`. Percent-encode a name in a path.

## Running a server

The server listens on `HOST` (127.0.0.1) and `PORT` (8080), and keeps its data in the folder `DATA`
(data). Each team may keep `TEAM_BYTES` (100 GiB) of traces, and as much again of ledgers.

Anyone who can reach the service may sign up and start teams, and quotas are by team. So **everyone
who can reach it is trusted not to fill it.** Once its memory or its disk is full, every team's writes
get 507 until something is deleted.

**Memory.** Replays that are running take up to about a third of `STET_MEMORY`, which by default is the
machine's memory, and sizings take about a sixth. They can take more of a small limit, so give it at
least 1 GiB if queues hold a million packets. NOTES.md says how work waits for memory.

**Backups.** The traces are in `DATA/traces`, beside the store, so copy that folder too. The server
removes from it only the files of deleted traces, and of uploads that were refused or cut short. If it
starts with no store, or an older one, it keeps the traces that it doesn't know, and logs how many.
They work again once the right store is back.

**Damaged traces.** If a trace's file is missing, or isn't what you uploaded, a replay or a sizing ends
as `trace_damaged`, with no report, ledger or result. Upload the original again to mend it, and then
ask again. A trace that's uploaded again always keeps its id, its first name, its reports and its
sizings. **Downloads aren't checked,** so you get a damaged trace as it's stored, and 500 for a missing
one.

## What's proved

The proofs say that an answer is right, and not that one comes. They cover the store's records, and
not the files on disk. They take the store and Stet's other libraries at their word.

**Shaping a channel.** These hold for any setting, and any packets in order of time:
- A channel starts with the setting that it's given, a full bucket and nothing counted.
- A bucket's tokens stay between zero and its size. Each packet that's sent takes exactly those for its
  own bytes and one overhead, and a dropped one takes none.
- What a channel sends is the bytes that it counts as passed or delayed, and one overhead for each of
  those packets.
- A packet that's larger than the bucket, with its overhead, is dropped at once.
- A packet passes at once exactly when none is ahead of it and the bucket has its tokens.
- Any other packet waits, or is dropped if the queue is full of packets that have yet to leave.
- A delayed packet leaves at its first chance, and its delay is that wait, rounded up to a
  microsecond. Rounding aside, it's at most the time to fill the bucket once for each place in the
  queue.
- No packet leaves before it arrives, or before one that arrived earlier on its channel.
- In any stretch of time, a channel sends at most one bucket more than its rate allows, overheads
  included.

**Replaying a trace.** A trace is read a slice at a time.
- Each slice begins where the last one ended, until the end of the file. Cutting a trace after a line
  loses no packet and repeats none.
- Apart from downloads, only the code that reads slices calls the function that opens a trace.
- Each packet in a slice goes to its own channel, once and in order, and has one line in the ledger,
  with its outcome.
- A report has a row for each channel, whose packets, bytes and delays are those of that channel's lines
  in the ledger.
- Passed, delayed and dropped add up exactly to what was offered, in packets and in bytes, and the two
  kinds of drop add up to what was dropped.

**Sizing a trace.** A sizing reads its trace several times. These hold for any goals, if it reads the
same packets each time:
- A setting that's found keeps the rate or bucket, the queue and the overhead that its goal gave.
- A replay of the same trace with that setting drops nothing on that channel, and delays nothing by more
  than the goal allows. No smaller value would do.
- A channel is unmet only if no allowed value meets its goal. Its largest packet and its reason are
  right.
- Each channel gets one answer, which depends on no other channel.
- Reading the trace 40 times is enough, however many channels there are.

**Saved data.** These hold for every route and background job, and are also checked at each save:
- Only a team's members change its traces, replays and sizings. The server's own jobs can only record
  the progress of a check, a replay or a sizing.
- Only its members, and those who are joining by invitation, change a team.
- A replay starts with a setting for each channel of a valid trace, and each row of its report adds up.
- A sizing starts with a goal for each channel of a valid trace.
- A finished report or sizing is never replaced.
- A trace's record always names the same file, and the result of its check never changes.
- A trace's replays and sizings are deleted with it, and a team that has traces doesn't end.

**Reusing work.** One function starts every replay, and one starts every sizing. Each queues no job for
an id that's pending or done, and otherwise queues exactly one.

**Waiting.** A replay or a sizing waits for a place in a pool of memory. The rule for choosing a pool
puts a trace only with those of up to 2 MiB, or up to eight times its own length.

**Privacy.** If you aren't in a team's list of members, its traces, replays and sizings make no
difference to what you get, or how you're refused, when you read a trace, a replay or a sizing, or ask
for a trace's file or a ledger. The same goes for listing the traces, replays or sizings of a team that
you aren't in. Nothing is claimed about timing, and teams do share workers.

## What's only checked as it runs

- What a job reads is what you uploaded. It compares the whole file's SHA-256 first, and then each
  slice's again, in each pass.
- A report has the packets and bytes that the trace's check counted.
- A team has at most 1,000 traces, 5,000 replays and 1,000 sizings.

## What's only tested

**From the request to the reply**
- A valid trace is accepted, and an invalid one is refused.
- Settings and goals, with their overheads, are read as you sent them, and bad ones get 400.
- The same trace with the same settings or goals gets the same id, from one release to the next.
- The routes start work through the two functions above, and its job runs just once, with your settings
  or goals and the whole trace.
- The ledger is stored whole, with one header.
- Replies show the report or result that was worked out, and a sizing's total is right.

**Faults and files**
- An accepted trace is checked, and an accepted replay or sizing is finished, through races, crashes and
  full disks.
- Damage to a trace is found, the work ends as `trace_damaged`, and uploading the trace again mends it.
- The files of traces and ledgers are kept until they're deleted, and stay within `TEAM_BYTES`.
- A start deletes no trace, and no file of your own in `DATA/traces`, whichever store it finds.

**Teams and privacy**
- Each route knows who's calling, and inviting, joining and removing keep the list of members right.
  The proofs about saved data and privacy go by that list.
- Your own team's lists, your writes and the routes about teams tell you nothing of another team's.
- Whoever can sign up can be invited, can be removed and can leave.

**Waiting and speed**
- A job asks for the right pool of memory, and waits for nothing else.
- The long checks, replays and sizings of 300 teams don't hold up another team's short ones.
- Work that's waiting for memory doesn't hold up its team's work that could start.
- A team runs at most four replays and four sizings at once, and teams take turns at a pool.
- No check or replay waits for a sizing to end, even in its own team, and a sizing stops when it's
  deleted.
- Replays and sizings with long queues wait for memory, and don't use up the server's.
- A sizing takes no longer than about 40 replays of its trace, however many channels it has.
- A team with all the traces, replays and sizings that it may keep can still read and delete them, and
  the largest trace can be sized. Those two tests are in slow/, and are run by hand.
