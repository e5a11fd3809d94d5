// The surveys that a plan is judged on. Only real surveys of one storage can be pooled.
import ./catalog { label }
import ./evidence { Finding }
import ./faults { Fault }
import ./site { Site }
import ./survey { Survey }

// `name` is the survey's file, as the command line spelled it.
pub data Source { name: Text, survey: Survey }

// `sources` includes the old surveys, which are those that started before `since`.
pub type Pool { pub readonly since: Moment?, pub readonly sources: List<Source> = [] }
  claim every source in @sources { source.survey.faults.is_empty() }
  claim every a in @sources {
    every b in @sources { is_same_storage(a.survey.site, b.survey.site) }
  }

pub spec fn is_same_storage(a: Site, b: Site) -> Bool {
  a.folder == b.folder
    and a.file_system == b.file_system
    and a.host == b.host
    and a.kernel == b.kernel
}

pub table Aspect | words: LogLine {
  folder         | "folder"
  file_system    | "file system"
  host           | "host"
  kernel         | "kernel"
}

pub type Refusal = staged(Fault) | differs(Aspect, own: Text, first: Text)

pub Refusal is Shown {
  fn text(self) -> LogLine {
    match self {
      :staged(fault) =>
        "the fault {label(fault.name)} was injected, so it isn't how the storage behaves"
      :differs(aspect, own, first) =>
        "its {aspect.words} is {own}, but the first survey's is {first}"
    }
  }
}

pub fn Pool.new(since: Moment?) -> Pool { Pool { since } }

pub fn Pool.add(edit self, take source: Source) {
  claim succeeds
    == (source.survey.faults.is_empty() and every earlier in old @sources {
      is_same_storage(earlier.survey.site, source.survey.site)
    })

  claim if succeeds { identical(@sources, old @sources + [source]) }

  if source.survey.faults.first() is some(fault) { fail Refusal.staged(fault) }
  if @sources.first() is some(first) { refuse_other_storage(source.survey.site, first.survey.site) }
  @sources.push(source)
}

fn refuse_other_storage(own: Site, first: Site) {
  if own.folder != first.folder { fail Refusal.differs(:folder, own.folder, first.folder) }
  if own.file_system != first.file_system {
    fail Refusal.differs(:file_system, own.file_system, first.file_system)
  }

  if own.host != first.host { fail Refusal.differs(:host, own.host, first.host) }
  if own.kernel != first.kernel { fail Refusal.differs(:kernel, own.kernel, first.kernel) }
}

pub fn Pool.is_old(self, source: Source) -> Bool {
  @since is some(since) and source.survey.started < since
}

// Findings are set side by side and never merged, so that no counts are added across surveys.
pub fn Pool.recent_findings(self) -> List<Finding> {
  @sources.flat_map(source => if @is_old(source) { [] } else { source.survey.findings })
}
