# Reviews

## 2027-01-07, at b3f1c7e

### Bugs
Both lose data as the server starts. I found no wrong report, ledger or sizing of an intact trace.

**1. Starting the server deletes files that it didn't make.** In an empty folder, with `DATA` unset:

    mkdir -p data/traces
    printf 'time_us,channel,bytes\n0,imu,100\n' > data/traces/hot-fire-1.csv
    PROJECT/tmp/main

- *Right:* the recording is still there, whether the server starts or refuses to. `data/traces` is a
  likely place for an engineer's own recordings, and README.md only says that the traces are in it.
- *Seen:* the server starts, the file is gone, and the log doesn't mention it. A `notes.txt` goes too,
  as does a file on another disk that `DATA/traces` links to (`MORE_DATA`). A subfolder with anything
  in it stops the server from starting: "the folder isn't empty".

**2. One start without the store destroys every team's traces,** as can happen halfway through a
restore. Upload a trace and replay it. Stop the server, and move `DATA/state.*` away. Start it and stop
it. Put those files back in place of the new ones, and start it again.

- *Right:* the trace can be downloaded and replayed, or else the start without the store is refused.
  Nobody deleted the trace, and a test run can't be recorded again.
- *Seen:* `DATA/traces` is emptied. The log warns that there's no store, but not that files were
  deleted. With the store back, the trace is `ready` and its ledger downloads, but `GET TRACE/file`
  gets 500. Starting once on an older copy of the store does the same to each trace that's newer.

### For the owner to decide
- **Should uploading a trace again mend its missing file?** NOTES.md says that its replays stay
  pending. The trace still shows as `ready`, and the same upload gets 200 and is thrown away. The only
  way out through the API is to delete the trace, and with it every kept report and sizing.
- **Should a stored trace be checked against its upload?** I changed one digit of a time in
  `DATA/traces`, as a bad disk or copy might. A replay and a sizing both ended as `done` and were kept,
  with no warning, and the replay passed a packet that the uploaded trace drops. With the file cut
  short, a replay stays pending and gives no reason.
- **May a blank line come before the header?** NOTES.md allows blank lines, but that one makes the trace
  `invalid`, with a clear message.

### Tried, and found right
- 8,000 random channels against an exact model of my own, with ties, overheads and each limit's edges:
  every ledger line, report row and sizing agreed, and one less than each value found missed its goal.
- Odd traces and names, uploads cut short, a ledger uploaded as a trace, and 15 spellings of an overhead.
- A stranger, a removed member, repeated requests, and pages of replays that were asked for at once.
- Six callers asking, deleting and uploading again through six restarts, half of them kills.
- Twelve replays racing for a quota that holds two, a full 256 MB of memory, a slow upload, and a
  newcomer behind one team's 4,999 replays and 1,000 sizings.
- A trace of exactly 1 GiB and 1,000 channels, which took 25 s to replay and 226 s to size. One byte more
  gets 413. On other shapes, a sizing took at most 35 times as long as a replay.

I didn't try a disk that's really full.

## 2027-01-07, second review, at 2ab9ba1

I looked where the review above didn't. The code hasn't changed since, so its two bugs still stand.

### Bug

**Someone who signs up with an email address as their name can't be removed from a team, or invited to
one.** Sign up `ann` and `bob@example.com` with `POST /join`. Both get 200, and can log in.

| Caller | Request | Right | Seen |
|-|-|-|-|
| bob | Starts TEAM and invites ann, who joins | Both are members | Both are listed in `GET TEAM/members` |
| ann | `DELETE TEAM/members/bob@example.com` | 204, and bob is out | **404**, and bob stays |
| bob | The same request, to leave | 204 | **404** |
| ann | Starts OTHER, then `PUT OTHER/invitations/bob@example.com` | 204, and bob can join | **404**, as for a name that nobody has |

- *Why:* NOTES.md says that every member may remove another, and README.md puts no limit on names. An
  email address is a likely name to give. Either those requests should work, or the sign-up should be
  refused. Accounts that already have such a name need a way out too.
- *Harm:* a team can never take away such a founder's access. After ann's attempt, bob downloaded a
  trace that she uploaded later, deleted it, and removed her from the team.
- The invitation gets 404 with `%40` or bob's id too. `e@f` fails in the same way, and `@dee` works.

### For the owner to decide
- **May one team's single sizing hold up all of another's?** With `STET_MEMORY=1G`, which README.md
  suggests for such queues, team A sized a 1 GB trace with a queue of 1,000,000. A second later, team B
  asked for four such sizings of a 135 MB trace, which take about 20 s each, and then one of a trace
  with one packet. None of B's began until A's ended, after 142 s, and the one packet took 160 s. That
  follows from two of NOTES.md's other rules, since sizings that wait for a pool use up their team's
  four. But rule 10 says that another team's long work doesn't block a sizing.
- **Should a ledger be a single gzip stream?** It's several joined together, which is valid, and Python's
  `gzip` and Java read it whole. But `zlib.decompress(ledger, 31)` gave me just 64,406 of 3,000,001
  lines, with no error. A small trial trace wouldn't show that, and README.md doesn't warn of it.
- **Should a second invitation replace the first?** Ann invites Cy, then Bob does, and then Bob is
  removed. Cy's `POST TEAM/join` gets 404, though Ann is still a member and never withdrew hers.

### Tried, and found right
- A full disk, which I imitated by failing the built server's writes past a fixed size. Writes got 507,
  and reads, logins and a restart worked. So did deleting a trace with 3,221 pending replays, or with
  300 sizings, and work then went on.
- Upgrades from the builds before sizings and before overheads, killed with work pending. It was all
  finished, and 120 kept replays and sizings had the same ids and answers, also when run afresh.
  Going back is refused, and leaves the traces' files alone.
- Removing a member, logging out, ending the team and starting a second server, each during an upload.
  Also 20 uploads at once, the 1,001st trace, and a chunked upload over 1 GiB. None left a stray file.
- Ranges of downloads, and deleting a trace while it and its ledger download.
- Idempotency keys, also after a removal, another team's page cursor, and two members removing each other.
- Repeated or misspelt JSON names, gzipped and UTF-16 uploads, and the longest delay that's possible.
- 64 traces with line ends around each slice's edge: ledgers, sizings and bad lines' numbers were exact.
- Fifty replays of a 54 MB trace racing for room for two ledgers, and a quota lowered below its use.
