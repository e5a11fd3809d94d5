// The command check, from its arguments to its whole report.
import json
import server/scenarios { CommandResult, run_command }
import ./catalog { Experiment }
import ./evidence { Finding }
import ./main
import ./samples { passed, saved_survey, survey_at }
import ./survey { Survey }

const database_plan =
  "# my database\nlog: append-to-journal range-lock-excludes\ncheckpoint: log replace-by-rename\n"

// A whole survey of healthy storage, where only the control fails.
fn whole_survey(hour: Int) -> Survey {
  var findings = Experiment.all.map(experiment => {
    passed(experiment, match experiment.method {
      :race => 500
      :kill => 8
      :probe => 1
    })
  })

  for race in [Experiment.overwrite_race, :rewrite_race] {
    findings[Int(race)].add_violation(race.tests, "a reader found a torn or empty value")
  }

  survey_at(hour, 1, findings)
}

fn expect_check(plan: [u8], surveys: [(Str, Survey)], expected: CommandResult, options: Str = "") {
  scenarios.run(main.main, autostart: false, files: [("db.plan", plan)], () => {
    for (name, survey) in surveys { scenarios.write_file(name, json.encode(survey)) }
    operands = "db.plan " + surveys.map(named => named.0).join(" ")
    expect run_command("check {options} {operands}") == expected
    expect run_command("check {operands} {options}") == expected
  })
}

const common_three: List<Finding> = [
  passed(:write_kill, 8),
  passed(:visibility, 1),
  passed(:file_sync, 1),
]

const hard_mount = "nfs (rw,relatime; rw,vers=3,hard,noac)"

fn mounted(file_system: Str, take survey: Survey) -> Survey {
  survey.site.file_system = file_system
  survey
}

fn refusal(message: Str) -> CommandResult {
  CommandResult { exit_code: 2, stderr: "surveyor: {message}\n" }
}

// Verdicts, and what to run next.

const supported_report: Str = embed "golden/supported.txt"

test "check supports a plan on a whole, healthy survey" with scenarios {
  expect_check(database_plan, [("first.json", whole_survey(9))], CommandResult {
    stdout: supported_report,
  })
}

const thin_report: Str = embed "golden/thin.txt"

test "a rerun with 200 overlaps ends a race's thinness" with scenarios {
  var first = whole_survey(9)
  for (race, overlaps) in [
    (Experiment.range_lock_race, 199),
    (:replace_race, 23),
    (:journal_race, 69),
    (:flock_update_race, 25),
  ] {
    first.findings[Int(race)] = passed(race, overlaps)
  }

  rerun = survey_at(10, 10, [passed(:replace_race, 200), passed(:journal_race, 719)])
  expect_check(database_plan, [("first.json", first), ("rerun.json", rerun)], CommandResult {
    stdout: thin_report,
  })
}

const refuted_report: Str = embed "golden/refuted.txt"

test "check remembers each violation, and asks nothing more for a refuted part" with scenarios {
  var first = Survey { ..survey_at(9, 1, [passed(:rename_race, 40)]), was_interrupted: true }
  first.findings[0].add_violation(:atomic_rename, "a reader found no file")
  first.findings[0].trouble = "the survey was interrupted"

  var second = whole_survey(10), replacing = passed(:replace_race, 300)
  replacing.charge([:replace_works, :atomic_rename], "a reader found no file")
  second.findings[Int(Experiment.replace_race)] = replacing
  second.findings[Int(Experiment.create_race)] = passed(:create_race, 30)
  second.findings[Int(Experiment.journal_kill)].telling = 4

  rerun = survey_at(11, 100, [passed(:rename_race, 90_000), passed(:replace_race, 20_000)])
  expect_check(
    "table: replace-by-rename\nlog: append-to-journal\n",
    [("first.json", first), ("second.json", second), ("rerun.json", rerun)],
    CommandResult { exit_code: 1, stdout: refuted_report },
  )
}

const repeated_report: Str = embed "golden/repeated.txt"

test "check lists a survey that's given twice, and adds up no overlaps" with scenarios {
  races: List<Finding> = [passed(:create_race, 19), passed(:flock_race, 150)]
  var a = survey_at(9, 1, races + common_three)
  a.site.cpus = 1
  expect_check(
    "\r\n  pid-file :\texclusive-create  flock-excludes # one server\r\n",
    [("a.json", a), ("b.json", survey_at(10, 3, races)), ("a.json", a)],
    CommandResult { exit_code: 3, stdout: repeated_report },
  )
}

const not_run_report: Str = embed "golden/not_run.txt"

test "Next quotes the folder, and has no effort if nothing in it ran to its end" with scenarios {
  broken_off = Finding { ..passed(:flock_race, 900), trouble: "a worker ended unexpectedly" }
  var a = survey_at(9, 1, common_three + [passed(:journal_race, 500)])
  var b = survey_at(10, 5, [passed(:append_race, 500), broken_off, passed(:journal_kill, 8)])
  a.site.folder = "/srv/my db"
  b.site.folder = "/srv/my db"
  expect_check(
    "backup: file-sync-accepted holes-survive-copy\nlog: append-to-journal\nlock: flock-excludes\n",
    [("a.json", a), ("b.json", b)],
    CommandResult { exit_code: 3, stdout: not_run_report },
  )
}

// Which surveys can be pooled.

test "check refuses the first survey that's staged or of other storage" with scenarios {
  staged = Survey { ..survey_at(10, 1, [passed(:rename_race, 0)]), faults: [:no_overlap] }
  var laptop = survey_at(10, 1, [passed(:rename_race, 500)])
  laptop.site.host = "laptop"
  expect_check(
    database_plan,
    [("first.json", whole_survey(9)), ("staged.json", staged), ("laptop.json", laptop)],
    refusal(
      "\"staged.json\" can't be used: the fault no-overlap was injected, so it isn't how the storage behaves"
    ),
  )
  expect_check(
    database_plan,
    [("first.json", whole_survey(9)), ("laptop.json", laptop), ("staged.json", staged)],
    refusal("\"laptop.json\" can't be used: its host is laptop, but the first survey's is db1"),
  )
}

const lock_plan = "p: update-under-flock\n"

const for_flock: List<Finding> = [passed(:flock_race, 500), passed(:flock_kill, 8)]

const flock_rehearsals: List<Finding> = [
  passed(:flock_update_race, 500),
  passed(:flock_update_kill, 8),
]

const mount_options_report: Str = embed "golden/mount_options.txt"

test "check pools surveys that recorded the same mount options" with scenarios {
  expect_check(
    lock_plan,
    [
      ("races.json", mounted(hard_mount, survey_at(9, 1, for_flock))),
      ("rest.json", mounted(hard_mount, survey_at(33, 1, common_three + flock_rehearsals))),
    ],
    CommandResult { stdout: mount_options_report },
  )
}

test "check refuses other mount options, and an older build's survey beside a new one"
    with scenarios {
  (first, second) = each(
    (hard_mount, "nfs (rw,relatime; rw,vers=3,soft,nolock)"),
    ("nfs (rw,relatime)", "nfs (rw,relatime; rw)"),
  )

  expect_check(
    lock_plan,
    [
      ("a.json", mounted(first, survey_at(9, 1, for_flock + common_three + flock_rehearsals))),
      ("b.json", mounted(second, survey_at(33, 1, [passed(:names, 1)]))),
    ],
    refusal(
      "\"b.json\" can't be used: its file system is \"{second}\", but the first survey's is \"{first}\""
    ),
  )
}

// Plans and operands.

test "check refuses a bad plan before it looks at a survey" with scenarios {
  (plan, message) = each(
    (
      "# my database\n\ncheckpoint: log replace-by-rename\nlog: append-to-journal\n",
      "line 3: log isn't a behavior, a strategy or an earlier part",
    ),
    (
      "log: append-to-journal\nfile-per-key: atomic-rename\n",
      "line 2: file-per-key is already the name of a strategy, a behavior or a part",
    ),
    ("# my database\n", "the plan has no parts"),
  )

  var survey = whole_survey(9)
  if each(false, true) { survey.faults.push(:no_overlap) }
  expect_check(plan, [("first.json", survey)], refusal("\"db.plan\": {message}"))
}

test "a plan's comment needn't be UTF-8" with scenarios {
  latin1: List<u8> = ['#', 0xe9, '\n']
  expect_check(concat([latin1, database_plan]), [("first.json", whole_survey(9))], CommandResult {
    stdout: supported_report,
  })
}

test "check needs a survey, and files that it can read" with scenarios {
  (operands, why) = each(
    ("plan", "SURVEY"),
    ("absent good", "absent"),
    ("plan good absent", "absent"),
    ("plan good plan", "\"plan\" isn't a saved survey"),
  )

  scenarios.run(
    main.main,
    autostart: false,
    files: [("plan", database_plan), ("good", saved_survey)],
    () => {
      result = run_command("check {operands}")
      expect (result.exit_code, result.stdout) == (2, "")
      expect result.stderr.contains(why)
    },
  )
}

// The option --since.

const small_plan = "log: atomic-append\ncheckpoint: atomic-rename\n"
const both_races: List<Finding> = [passed(:rename_race, 500), passed(:append_race, 500)]

// Each of these supports the small plan. They started at 09:00 on January 5 and on December 1.
const january = survey_at(9, 1, both_races + common_three)
const december = Survey { ..january, started: january.started - 24h * 35 }

const since_supported_report: Str = embed "golden/since_supported.txt"

test "--since marks an old survey, and the plan passes on a recent one" with scenarios {
  expect_check(
    small_plan,
    [("december.json", december), ("january.json", january)],
    CommandResult { stdout: since_supported_report },
    options: each("--since 2027-01-05", "--since 2028-01-01 --since=2027-01-05"),
  )
}

const since_thin_report: Str = embed "golden/since_thin.txt"

test "an old survey settles nothing, ends no thinness and doesn't raise the effort" with scenarios {
  recent = survey_at(9, 2, common_three + [passed(:rename_race, 50), passed(:create_race, 19)])
  var thorough = Survey { ..december, effort: 100 }
  thorough.findings.push(passed(:create_race, 500))
  expect_check(
    small_plan + "lease: exclusive-create\n",
    [("january.json", recent), ("december.json", thorough)],
    CommandResult { exit_code: 3, stdout: since_thin_report },
    options: "--since 2027-01-05",
  )
}

const since_boundary_report: Str = embed "golden/since_boundary.txt"

test "a survey that started at TIME counts, and one a microsecond earlier doesn't" with scenarios {
  var before = Survey { ..january, started: january.started + 250ms, was_interrupted: true }
  before.site.cpus = 1
  at = Survey {
    ..january,
    started: before.started + 1us,
    findings: common_three + [passed(:append_race, 500)],
  }

  expect_check(
    small_plan,
    [("before.json", before), ("at.json", at)],
    CommandResult { exit_code: 3, stdout: since_boundary_report },
    options: "--since 2027-01-05T10:00:00.250001+01:00",
  )
}

const since_all_old_report: Str = embed "golden/since_all_old.txt"

test "if every survey is old, nothing was run" with scenarios {
  expect_check(
    small_plan,
    [("december.json", Survey { ..december, effort: 10 })],
    CommandResult { exit_code: 3, stdout: since_all_old_report },
    options: "--since 2027-01-04T23:30:00-05:00",
  )
}

const since_refuted_report: Str = embed "golden/since_refuted.txt"

test "a violation refutes and is cited, whether its survey is recent or old" with scenarios {
  var surveys: List<(Str, Survey)> = [("december.json", december), ("january.json", january)]
  edit witness = surveys[each(0, 1)]
  witness.1.findings[0].add_violation(:atomic_rename, "a reader found no file")
  stdout = since_refuted_report.replace("in january.json", "in {witness.0}")
  expect_check(
    small_plan,
    surveys,
    CommandResult { exit_code: 1, stdout },
    options: "--since 2027-01-05T09:00:00.000Z",
  )
}

fn kill_that_broke(experiment: Experiment, cause: catalog.Behavior, example: Str) -> Finding {
  var finding = passed(experiment, 8)
  finding.charge([cause, experiment.tests], example)
  finding
}

const since_stale_report: Str = embed "golden/since_stale.txt"

test "an old survey's stale read refutes a part that saves in another way" with scenarios {
  stale = kill_that_broke(:journal_kill, :writes_visible, "a reader missed a save")
  expect_check(
    "index: replace-by-rename\n",
    [
      ("december.json", mounted(hard_mount, Survey { ..december, findings: [stale] })),
      ("january.json", mounted(hard_mount, whole_survey(33))),
    ],
    CommandResult { exit_code: 1, stdout: since_stale_report },
    options: "--since 2027-01-05",
  )
}

test "an old survey is still refused if it's staged or of other storage" with scenarios {
  var elsewhere = december
  elsewhere.site.host = "db2"
  expect_check(
    small_plan,
    [("january.json", january), ("elsewhere.json", elsewhere)],
    refusal("\"elsewhere.json\" can't be used: its host is db2, but the first survey's is db1"),
    options: "--since 2027-01-05",
  )
  expect_check(
    small_plan,
    [("january.json", january), ("staged.json", Survey { ..december, faults: [:no_overlap] })],
    refusal(
      "\"staged.json\" can't be used: the fault no-overlap was injected, so it isn't how the storage behaves"
    ),
    options: "--since 2027-01-05",
  )
}

test "a bad TIME is a mistake in the command line" with scenarios {
  scenarios.run(
    main.main,
    autostart: false,
    files: [("plan", small_plan), ("good", saved_survey)],
    () => {
      result = run_command(
        "check plan good --since "
          + each("2027-02-30", "2027-01-05T09:00:00", "soon --since 2027-01-05", "")
      )
      expect (result.exit_code, result.stdout) == (2, "")
      expect result.stderr.lines()[0].contains("--since")
    },
  )
}
