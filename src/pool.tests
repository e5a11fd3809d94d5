import ./samples { clean_survey, pool_of }

test "a survey with any fault is refused, even the first" {
  fault = each(Fault.all)
  var surveys = [clean_survey(), clean_survey()]
  surveys[each(0, 1)].faults.push(fault)
  expect pool_of(surveys) fails Refusal.staged(fault)
}

test "a survey of other storage is refused, with what differs" {
  first = clean_survey().site
  (site, refusal): (Site, Refusal) = each(
    (Site { ..first, folder: "/mnt/db2" }, :differs(:folder, "/mnt/db2", "/mnt/db")),
    (
      Site { ..first, file_system: "xfs (rw,sync)" },
      :differs(:file_system, "xfs (rw,sync)", "xfs (rw)"),
    ),
    (Site { ..first, host: "laptop" }, :differs(:host, "laptop", "box")),
    (Site { ..first, kernel: "6.10" }, :differs(:kernel, "6.10", "6.1")),
  )

  expect pool_of([clean_survey(), clean_survey(), Survey { ..clean_survey(), site }]) fails refusal
}

test "surveys may differ in all else, and each keeps its own findings" {
  var rerun = Survey { ..clean_survey(), started: Clock.now(), effort: 10, was_interrupted: true }
  rerun.site.cpus = 1
  rerun.findings.truncate(2)
  expect pool_of([clean_survey(), rerun]).recent_findings()
    == clean_survey().findings + rerun.findings
}
