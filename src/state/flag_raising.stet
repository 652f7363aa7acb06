// Saves a flag when a postponement or a changed order puts work off.
part of state

pub data Flagged is Json { exchanger: Name, passed: List<Passed> }

// Saves a flag with this id on each exchanger that has a deadline passed, and returns those.
pub fn State.raise_flags(edit self, move: Postponement, id: Str) -> List<Flagged> {
  claim every tag: Name {
    if (old self).outlooks.row(tag) is some(outlook) and move.must_flag(outlook) {
      @flags.row((tag, id)) is some(flag) and flag.records(move) and not flag.passed.is_empty()
    }
  }

  // The result lists just the flags that were saved, and each has its own exchanger's deadlines.
  claim every each in result {
    @outlooks.row(each.exchanger) is some(outlook)
      and @exchangers.row(each.exchanger) is some(exchanger)
      and each.passed
        == move.passed_deadlines(outlook, exchanger.bundle_ready_on(move.calendar.today))
      and not each.passed.is_empty()
      and @flags.row((each.exchanger, id)) is some(flag)
      and flag.records(move)
      and flag.passed == each.passed
  }

  claim every tag: Name {
    if @outlooks.row(tag) is some(outlook)
        and @exchangers.row(tag) is some(exchanger)
        and not move.passed_deadlines(outlook, exchanger.bundle_ready_on(move.calendar.today))
          .is_empty() {
      any each in result { each.exchanger == tag }
    }
  }

  claim every key: (Name, Text) {
    @flags.row(key) == (old self).flags.row(key)
      or key.1 == id and any each in result { each.exchanger == key.0 }
  }

  var flagged = List<Flagged>()
  for tag in @outlooks.all().keys() {
    outlook = @outlooks.get(tag) else panic("the key is from this table")
    exchanger = @exchangers.get(tag) else panic("only an exchanger has deadlines")
    passed = move.passed_deadlines(outlook, exchanger.bundle_ready_on(move.calendar.today))
    if passed.is_empty() { continue }
    flag = Flag {
      shutdown: move.shutdown.name,
      postponed_from: move.shutdown.starts_on,
      postponed_to: move.to,
      passed,
    }

    @flags.put((tag, id), flag)
    flagged.push(Flagged { exchanger: tag, passed })
  }

  flagged
}

spec fn Flag.records(self, move: Postponement) -> Bool {
  @cause == :shutdown
    and @shutdown == move.shutdown.name
    and @postponed_from == move.shutdown.starts_on
    and @postponed_to == move.to
}

// Records or cancels an order, and saves a flag with this id if that puts the replacement off.
// Fails with 404 if there's no such exchanger.
pub fn State.set_order(edit self, tag: Name, order: Order?, today: Day, id: Str) {
  before = @exchanger(tag)
  after = Exchanger { ..before, order }
  @exchangers.put(tag, after)
  @refresh_outlook(tag)

  due_by = @outlook(tag).replace_by else return
  calendar = @calendar(today)
  was = calendar.slot_for_bundle(due_by, before.bundle_ready_on(today))
  now = calendar.slot_for_bundle(due_by, after.bundle_ready_on(today))
  lost = orders.lost_shutdown(was, now) else return
  @flags.insert((tag, id), Flag {
    shutdown: lost.name,
    postponed_from: lost.starts_on,
    postponed_to: now.shutdown?.starts_on,
    passed: [Passed { work: :replace, due_by }],
    cause: :order,
  })
}
