import system { Disk, FakeDisk, Fs }
import unix { FakeMachine, FakeProcess, FileControl, FileInfo, Machine, Process }
import ./bad_reads { BadRead, Spoil }
import ./fixtures { TickingClock, with_storage }
import ./records { Record }
import ./samples { broken_behaviors, finding_for, load_turn, turn }

with Fs, Disk, FileInfo, FileControl = FakeDisk.new(),
  Process = FakeProcess.new(),
  Machine = FakeMachine.new()

fn blamed(protocol: Protocol, round: Round, flaws: [records.Flaw] = []) -> List<Behavior> {
  var finding = finding_for(protocol, :race)
  judge(:saving(protocol), round, flaws, edit finding)
  broken_behaviors(finding)
}

fn missed_save() -> Round {
  Round { turns: [turn(0, :saved, 0), load_turn(1, :whole(0), 10)] }
}

test "a stale read counts against visibility, unless the journal lost the record" {
  expect blamed(:bare_rename, missed_save()) == [Behavior.writes_visible]
  lost = records.Flaw { count: 1, description: "lost" }
  expect blamed(:bare_append, missed_save(), [lost]) == [Behavior.atomic_append]
}

test "what one process saw still counts when another breaks off" {
  round = Round {
    turns: [load_turn(1, :missing, 0), load_turn(1, :whole(7), 10)],
    troubles: [
      Trouble { message: "lost" },
      Trouble { message: "stale", violates: :open_file_survives },
    ],
  }

  expect blamed(:bare_rename, round) == [Behavior.atomic_rename, :open_file_survives]
}

test "a rehearsal's failure counts against its cause too" {
  expect blamed(:replace, missed_save()) == [Behavior.writes_visible, :replace_works]
  expect blamed(:replace, Round { turns: [load_turn(1, :missing, 0)] })
    == [Behavior.atomic_rename, :replace_works]
  expect blamed(:rewrite, Round { turns: [load_turn(1, :torn(:impossible), 0)] })
    == [Behavior.rewrite_works]
  expect blamed(:journal, Round {}, [records.Flaw { count: 1, description: "lost" }])
    == [Behavior.atomic_append, :journal_works]
}

test "an update that's lost under a shared lock is the lock's fault" {
  var round = missed_save()
  round.turns.push(turn(1, :saved, 2))
  for edit one in round.turns { one.held = one.whole }
  expect blamed(:range_update, round) == [Behavior.range_lock_excludes, :range_update_works]
}

test "an overlap with a preempted process doesn't count, but what it showed does" {
  ran_freely = each(false, true)
  save = Turn { ..turn(0, :saved, 0), ran_freely: true }
  load = Turn { ..load_turn(1, :torn(:impossible), 2), ran_freely }
  var finding = Finding { experiment: :overwrite_race }
  judge(:saving(:bare_overwrite), Round { turns: [save, load] }, [], edit finding)
  expect finding.telling == if ran_freely { 1 } else { 0 }
  expect finding.saw_broken(:atomic_overwrite)
}

test "a crowded race goes on for its whole second, however many overlaps it has" {
  free = Turn { ..turn(0, :saved, 0), whole: Span { start: 0, end: 8000 }, ran_freely: true }
  preempted = Turn { ..load_turn(1, :whole(1), 0), whole: Span { start: 9000, end: 11_000 } }
  var finding = Finding { experiment: :overwrite_race, trials: 9000, telling: 2000 }
  note_time([free, preempted], edit finding)
  expect (finding.turn_micros, finding.preempted_micros) == (10, 2)
  expect wants_more(finding, 999ms, 1) and not wants_more(finding, 1s, 1)
  note_time([free], edit finding)
  expect not wants_more(finding, 0s, 1)
}

test "a race tries longest when it has too few overlaps for a result" {
  (overlaps, last_moment) = each((19, 4999ms), (20, 999ms), (199, 999ms))
  finding = Finding { experiment: :rename_race, trials: 1000, telling: overlaps }
  expect wants_more(finding, last_moment, 1)
  expect not wants_more(finding, last_moment + 1ms, 1)
  expect not wants_more(Finding { ..finding, telling: 200 }, 0s, 1)
}

test "a race has the savers that its procedure describes, and the rest load" {
  (protocol, savers): (Protocol, Int) = each(
    (:bare_rename, 1),
    (:bare_overwrite, 1),
    (:bare_append, 3),
    (:replace, 1),
    (:journal, 2),
    (:flock_update, 2),
    (:range_update, 2),
    (:rewrite, 1),
  )

  roles = List.filled_by(racers, process => Race.saving(protocol).role(process))
  expect roles.count(role => role == :save(protocol)) == savers
  expect roles.count(role => role == :load(protocol)) == 3 - savers
}

test "a last save that was lost is noticed, though no racer loaded after it" {
  var round = Round { turns: [turn(0, :saved, -10)] }
  with_storage([], storage => {
    Protocol.replace.prepare(storage)
    expect inspect(:replace, true, edit storage, edit round.turns) == []
  })

  expect blamed(:replace, round) == [Behavior.writes_visible, :replace_works]
}

// One of a journal's two savers appends a record, which the storage may lose. A load follows.
data Append { is_by_second: Bool, is_lost: Bool }

// How the round ends for the second saver.
type Ending = finishes | fails_to_append | fails_halfway | fails_to_sync | dies

test "however a round ends, the journal is blamed just if it lost an append that was reported" (
  appends: List<Append>,
  ending: Ending,
) {
  var round = Round {}, finding = Finding { experiment: :journal_race }
  var contents = List<u8>(), numbers = [0, 0], kept = 0, is_loss_known = false
  for at, append in appends {
    writer = if append.is_by_second { 1 } else { 0 }
    numbers[writer] += 1
    if not append.is_lost {
      contents += Record { writer, number: numbers[writer] }.encode(64)
      kept += 1
    }

    // A saver that dies takes its turns with it.
    if not (append.is_by_second and ending is :dies) {
      round.turns.push(turn(writer, :saved, 20 * at - 1_000_000))
      if append.is_lost { is_loss_known = true }
    }

    round.turns.push(load_turn(2, :whole(kept), 20 * at - 999_990))
  }

  unreported = Record { writer: 1, number: numbers[1] + 1 }.encode(64)
  if ending is :fails_halfway { contents.extend(unreported[..32]) }
  if ending is :fails_to_sync { contents.extend(unreported) }
  if ending is not :finishes {
    round.add(RacerResult { trouble: Trouble { message: ending.name } }, :save(:journal))
  }

  with_storage([], storage => {
    _ = storage.create(:main, contents)
    conclude(:saving(:journal), edit round, edit storage, edit finding)
  })

  expect broken_behaviors(finding)
    == if is_loss_known { [Behavior.atomic_append, :journal_works] } else { [] }
}

test "a lock that an outsider keeps ends a race after 30 s, with no violation" {
  (protocol, kind): (Protocol, LockKind) = each((:flock_update, :flock), (:range_update, :range))
  is_saver = each(false, true)
  var round = Round {}
  with_storage([], storage => {
    protocol.prepare(storage)
    outsider = storage.open_lock(kind)
    expect storage.try_lock(outsider)
    (start, writes) = (Clock.monotonic(), Disk.write_at.calls.size)
    round.turns.push(
      if is_saver {
        protocol.save(edit storage, Record { writer: 0, number: 1 }, () => {})
      } else {
        protocol.load(edit storage, 2)
      }
    ) catch trouble {
      round.troubles.push(trouble)
    }

    expect (Clock.monotonic() - start).seconds() == 30  // The clock is simulated.
    expect Disk.read_at.calls.is_empty() and Disk.write_at.calls.size == writes
    storage.unlock(outsider)
  })

  expect round == Round { troubles: [Trouble { message: "a lock wasn't granted in 30s" }] }
  expect blamed(protocol, round) == []
}

const updates: List<Protocol> = [:flock_update, :range_update]

// A reader is refused the lock during the second of two saves, and its read is then spoiled.
fn blamed_after_wait(protocol: Protocol, spoil: Spoil?) -> List<Behavior> {
  var round = Round {}, finding = finding_for(protocol, :race)
  with Process = TickingClock {} {
    with_storage([], storage => {
      protocol.prepare(storage)
      round.turns.push(protocol.save(edit storage, Record { writer: 0, number: 1 }, () => {}))
      (save, load) = tasks.all(
        () => {
          var own = copy storage
          protocol.save(edit own, Record { writer: 1, number: 1 }, () => { _ = tasks.sleep(50us) })
        },
        () => {
          var own = copy storage
          _ = tasks.sleep(10us)
          with Disk = BadRead { spoil } { protocol.load(edit own, 2) }
        },
      )

      expect load.whole.start < save.contested.end
      round.turns.extend([save, load])
      conclude(:saving(protocol), edit round, edit storage, edit finding)
    })
  }

  broken_behaviors(finding)
}

test "a reader that waited for the lock has to see the save that it waited for" {
  protocol = each(updates)
  expect blamed_after_wait(protocol, none) == []
  expect blamed_after_wait(protocol, :stale) == [Behavior.writes_visible, protocol.keeps_whole]
}

// A turn under the lock. Racers 0 and 1 save, and racer 2 loads. One that `has_waited` asked for
// the lock as the round began.
type Racer = Int where 0 <= it <= 2
data Visit { racer: Racer, has_waited: Bool, is_spoiled: Bool }
type Visits = List<Visit> where it.size <= 6

// Plays a round from a count of 1, and returns what's blamed. A `lost` racer takes its turns with
// it.
fn blamed_for_visits(
  protocol: Protocol,
  visits: [Visit],
  spoil: Spoil,
  lost: Racer?,
) -> List<Behavior> {
  var round = Round {}, finding = finding_for(protocol, :race)
  with Process = TickingClock {} {
    with_storage([], storage => {
      protocol.prepare(storage)
      round.turns.push(protocol.save(edit storage, Record { writer: 0, number: 1 }, () => {}))
      for visit in visits {
        var taken = with Disk = BadRead { spoil: if visit.is_spoiled { spoil } else { none } } {
          if visit.racer == 2 {
            protocol.load(edit storage, 2)
          } else {
            protocol.save(edit storage, Record { writer: visit.racer, number: 1 }, () => {})
          }
        }

        if visit.has_waited { taken.whole.start = 0 }
        if visit.racer != lost { round.turns.push(taken) }
      }

      if lost is some(racer) {
        round.add(
          RacerResult { trouble: Trouble { message: "lost" } },
          Race.saving(protocol).role(racer),
        )
      }

      conclude(:saving(protocol), edit round, edit storage, edit finding)
    })
  }

  broken_behaviors(finding)
}

test "under a lock, any read that misses a reported save breaks visibility, and no other does" (
  visits: Visits,
) {
  set_time_limit(120s)
  (protocol, lost): (Protocol, Racer?) = (each(updates), each(none, 1, 2))
  var count = 1, reported = 1, has_missed = false
  for visit in visits {
    seen = if visit.is_spoiled { count - 1 } else { count }
    if visit.racer != lost and seen < reported { has_missed = true }
    if visit.racer != 2 {
      count = seen + 1
      if visit.racer != lost { reported = count }
    }
  }

  expect blamed_for_visits(protocol, visits, :stale, lost)
    == if has_missed { [Behavior.writes_visible, protocol.keeps_whole] } else { [] }
}

test "a torn or empty read under the lock breaks the rehearsal, though the undo copy is whole" {
  protocol = each(updates)
  expect blamed_after_wait(protocol, each(Spoil.torn, :empty)) == [protocol.keeps_whole]
}

test "under a lock, any tear breaks just the rehearsal, unless a saver was lost" (visits: Visits) {
  set_time_limit(120s)
  (protocol, lost): (Protocol, Racer?) = (each(updates), each(none, 1, 2))
  was_reported = visits.any(visit => visit.is_spoiled and visit.racer != lost)
  expect blamed_for_visits(protocol, visits, each(Spoil.torn, :empty), lost)
    == if was_reported and lost != 1 { [protocol.keeps_whole] } else { [] }
}

test "a tear that a lost saver left is a violation just if the undo copy can't repair it" {
  (protocol, is_undo_torn) = (each(updates), each(false, true))
  var round = Round { troubles: [Trouble { message: "lost" }], has_every_save: false }
  with Process = TickingClock {} {
    with_storage([], storage => {
      protocol.prepare(storage)
      round.turns.push(protocol.save(edit storage, Record { writer: 0, number: 1 }, () => {}))
      _ = protocol.save(edit storage, Record { writer: 1, number: 1 }, () => {})
      storage.write(storage.open_to_write(:main), 100, "torn")
      if is_undo_torn { storage.write(storage.open_to_write(:undo), 100, "torn") }
      round.turns.push(protocol.load(edit storage, 2))
      round.turns.push(protocol.save(edit storage, Record { writer: 0, number: 2 }, () => {}))
      round.turns.push(protocol.load(edit storage, 2))
    })
  }

  expect blamed(protocol, round) == if is_undo_torn { [protocol.keeps_whole] } else { [] }
}

test "a tear in a round's last load counts, even if the lock then can't be released" {
  var round = Round {}, finding = Finding { experiment: :flock_update_race }
  with_storage([], storage => {
    Protocol.flock_update.prepare(storage)
    round.turns.push(
      Protocol.flock_update.save(edit storage, Record { writer: 0, number: 1 }, () => {})
    )
    FileControl.flock.answer_next(:done)
    FileControl.flock.answer_next(each(:done, :failed(:other)))
    with Disk = BadRead { spoil: :torn } {
      conclude(:saving(:flock_update), edit round, edit storage, edit finding)
    }
  })

  expect broken_behaviors(finding) == [Behavior.flock_update_works]
}

test "whichever read finds no journal after a round, it counts as a racer's would" {
  var round = Round {}, finding = Finding { experiment: :journal_race }
  with_storage([], storage => {
    Protocol.journal.prepare(storage)
    with Disk = BadRead { spoil: :missing, nth: each(1, 2) } {
      conclude(:saving(:journal), edit round, edit storage, edit finding)
    }
  })

  expect broken_behaviors(finding) == [Behavior.atomic_append, :journal_works]
}
