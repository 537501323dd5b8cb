# Telemetry shaping ledger

An HTTP service that replays recorded telemetry through a token bucket for each channel, and reports
which packets passed at once, which were delayed and for how long, and which were dropped.
