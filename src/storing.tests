import tasks

test "finding what was taken out takes little memory, however often that was done" {
  db = with_long_history(:taken_out("safe", "vpn"))
  limits = tasks.Limits { memory: 1 << 20 }
  expect tasks.isolated(limits: limits, () => db.partings_of("vpn")).size == 1
}
