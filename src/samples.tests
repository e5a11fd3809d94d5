// A survey for tests to start from, in which every experiment passed.
import ./catalog { Experiment }
import ./evidence { Finding }
import ./pool { Pool, Source }
import ./site { Site }
import ./survey { Survey }

pub fn clean_survey() -> Survey {
  Survey {
    site: Site { folder: "/mnt/db", file_system: "xfs (rw)", host: "box", kernel: "6.1", cpus: 4 },
    started: Moment.epoch(),
    effort: 1,
    faults: [],
    findings: Experiment.all.map(experiment => Finding { experiment, trials: 5000, telling: 200 }),
  }
}

// The surveys are named 0.json, 1.json and so on.
pub fn pool_of(surveys: [Survey], since: Moment? = none) -> Pool {
  var pool = Pool(since)
  for index, survey in surveys { pool.add(Source { name: "{index}.json", survey }) }
  pool
}

// A short survey as it's saved, with a violation, a measurement and trouble.
pub const saved_survey = `{"site":{"folder":"/db","file_system":"nfs4 (rw)","host":"box","kernel":"6.1","cpus":1},"started":"2027-01-06T09:00:00Z","effort":1,"faults":[],"findings":[{"experiment":"append_race","trials":90,"telling":30,"violations":[{"behavior":"atomic_append","count":1,"example":"torn"}],"measurements":[{"subject":"s","value":"v"}],"trouble":"full"}]}`
