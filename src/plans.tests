const common: List<Behavior> = [:writes_visible, :writes_survive_kill, :file_sync_accepted]

test "a strategy or an earlier part stands for all that it relies on" {
  parts = parse(
    "# my database\nlog: append-to-journal range-lock-excludes\ncheckpoint: log replace-by-rename\n"
  )

  log: List<Behavior> = [:journal_works, :atomic_append, :range_lock_excludes]
  replacing: List<Behavior> = [
    :replace_works,
    :atomic_rename,
    :exclusive_create,
    :open_file_survives,
    :folder_sync_accepted,
  ]
  expect parts.map(part => part.name) == ["log", "checkpoint"]
  expect parts[0].relies_on == log + common
  expect parts[1].relies_on == log + replacing + common
}

test "a strategy's behaviors come in the order of its report" {
  strategy = each(Strategy.all)
  expect parse("a: {label(strategy.name)}")[0].relies_on == strategy.relies_on()
}

test "behaviors come once each, by first mention, with the common three last" (
  first: Behavior,
  rest: List<Behavior>,
) {
  mentioned = [first] + rest
  parts = parse("a: " + mentioned.map(behavior => label(behavior.name)).join(" ") + "\nb: a a")
  expected = Set.of(mentioned).keys().filter(behavior => not common.has(behavior)) + common
  expect parts.map(part => part.relies_on) == [expected, expected]
}

test "comments, blank lines, spaces, tabs and CRLF are fine" {
  text = each(
    "\r\n  pid-file :\texclusive-create  flock-excludes # one server\r\n",
    "pid-file:exclusive-create\tflock-excludes#a: b",
    "\u{feff}\tpid-file\t: exclusive-create flock-excludes \r\n \t\n # end",
  )

  expect parse(text) == [Part("pid-file", [:exclusive_create, :flock_excludes])]
}

test "a name may be an experiment's, or have no letters" {
  name = each("holes", "rename-race", "09", "-", "az")
  expect parse("{name}: atomic-rename\nb: {name}")[1] == Part("b", [:atomic_rename])
}

test "a bad line is refused, with its number and the word at fault" {
  (line, word, mistake): (Str, Str, Mistake) = each(
    ("index atomic-rename", "index atomic-rename", :no_colon),
    ("index #: atomic-rename", "index", :no_colon),
    (": atomic-rename", "", :bad_name),
    ("Index: atomic-rename", "Index", :bad_name),
    ("my_index: atomic-rename", "my_index", :bad_name),
    ("my index: atomic-rename", "my index", :bad_name),
    ("café: atomic-rename", "café", :bad_name),
    ("log: atomic-rename", "log", :name_taken),
    ("file-per-key: atomic-rename", "file-per-key", :name_taken),
    ("writes-visible: atomic-rename", "writes-visible", :name_taken),
    ("index: # atomic-rename", "index", :no_needs),
    ("index: index", "index", :unknown_need),
    ("index: log later", "later", :unknown_need),
    ("index: atomic_rename", "atomic_rename", :unknown_need),
    ("index: rename-race", "rename-race", :unknown_need),
    ("index: log, atomic-rename", "log,", :unknown_need),
    ("index:: log", ":", :unknown_need),
    ("index: log\rlog", "log\rlog", :unknown_need),
  )

  expect parse("# mine\r\n\r\nlog: atomic-append\n{line}\nlater: log\n") fails BadPlan.bad_line(
    4,
    word,
    mistake,
  )
}

test "a plan needs a part" {
  expect parse(each("", "\n", "# a: atomic-rename\n \n")) fails :no_parts
}
