test "a sizing that an earlier release saved is still pending, or still done" (old_row: SizingV1) {
  row = Sizing.upgrade(old_row)
  expect row.goals == old_row.goals and row.requested_at == old_row.requested_at
  expect match row.progress {
    :pending => old_row.findings is none
    :done(findings) => old_row.findings == findings
    :trace_damaged => false
  }
}
