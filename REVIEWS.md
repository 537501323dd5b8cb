# Reviews

## 2027-01-07, at b3f1c7e

### Bugs
Both lose data as the server starts. I found no wrong report, ledger or sizing of an intact trace.

**1. Starting the server deletes files that it didn't make.** In an empty folder, with `DATA` unset:

    mkdir -p data/traces
    printf 'time_us,channel,bytes\n0,imu,100\n' > data/traces/hot-fire-1.csv
    PROJECT/tmp/main

- *Right:* the recording is still there, whether the server starts or refuses to. `data/traces` is a
  likely place for an engineer's own recordings, and README.md only says that the traces are in it.
- *Seen:* the server starts, the file is gone, and the log doesn't mention it. A `notes.txt` goes too,
  as does a file on another disk that `DATA/traces` links to (`MORE_DATA`). A subfolder with anything
  in it stops the server from starting: "the folder isn't empty".

**2. One start without the store destroys every team's traces,** as can happen halfway through a
restore. Upload a trace and replay it. Stop the server, and move `DATA/state.*` away. Start it and stop
it. Put those files back in place of the new ones, and start it again.

- *Right:* the trace can be downloaded and replayed, or else the start without the store is refused.
  Nobody deleted the trace, and a test run can't be recorded again.
- *Seen:* `DATA/traces` is emptied. The log warns that there's no store, but not that files were
  deleted. With the store back, the trace is `ready` and its ledger downloads, but `GET TRACE/file`
  gets 500. Starting once on an older copy of the store does the same to each trace that's newer.

### For the owner to decide
- **Should uploading a trace again mend its missing file?** NOTES.md says that its replays stay
  pending. The trace still shows as `ready`, and the same upload gets 200 and is thrown away. The only
  way out through the API is to delete the trace, and with it every kept report and sizing.
- **Should a stored trace be checked against its upload?** I changed one digit of a time in
  `DATA/traces`, as a bad disk or copy might. A replay and a sizing both ended as `done` and were kept,
  with no warning, and the replay passed a packet that the uploaded trace drops. With the file cut
  short, a replay stays pending and gives no reason.
- **May a blank line come before the header?** NOTES.md allows blank lines, but that one makes the trace
  `invalid`, with a clear message.

### Tried, and found right
- 8,000 random channels against an exact model of my own, with ties, overheads and each limit's edges:
  every ledger line, report row and sizing agreed, and one less than each value found missed its goal.
- Odd traces and names, uploads cut short, a ledger uploaded as a trace, and 15 spellings of an overhead.
- A stranger, a removed member, repeated requests, and pages of replays that were asked for at once.
- Six callers asking, deleting and uploading again through six restarts, half of them kills.
- Twelve replays racing for a quota that holds two, a full 256 MB of memory, a slow upload, and a
  newcomer behind one team's 4,999 replays and 1,000 sizings.
- A trace of exactly 1 GiB and 1,000 channels, which took 25 s to replay and 226 s to size. One byte more
  gets 413. On other shapes, a sizing took at most 35 times as long as a replay.

I didn't try a disk that's really full.
