// The live list of flags, and how it changes each time that the logs are checked.
pub module

import ./contact { Flag }

// A flag is raised only once. If it's withdrawn and then applies again, it's restored.
pub type Action = raised | withdrawn | restored

pub data Event { action: Action, flag: Flag }

pub type Board {
  pub readonly live: Set<Flag> = Set(),
  // Every flag that has been raised, oldest first.
  pub readonly history: Set<Flag> = Set(),
}
  claim every flag in @live { @history.has(flag) }

// Makes `flags` the live list, in their order, and returns what that changed.
pub fn Board.update(edit self, flags: [Flag]) -> Set<Event> uses nothing {
  claim every flag: Flag { @live.has(flag) == flags.has(flag) }
  claim every flag: Flag {
    @history.has(flag) == ((old @history).has(flag) or flags.has(flag))
  }

  // Each change is announced, and nothing else is.
  claim every event: Event {
    result.has(event) == (action_for(old self, flags, event.flag) == event.action)
  }

  // No flag is raised twice.
  claim every event in result {
    if event.action == :raised {
      not (old @history).has(event.flag) and @history.has(event.flag)
    }
  }

  current = Set.of(flags)
  var events = Set<Event>()
  for flag in @live {
    invariant every event: Event {
      events.has(event)
        == (event.action == :withdrawn
          and @live.has(event.flag)
          and not _rest.has(event.flag)
          and not current.has(event.flag))
    }

    if not current.has(flag) { events.add(Event { action: :withdrawn, flag }) }
  }

  for flag in current {
    invariant every event: Event {
      events.has(event)
        == (action_for(self, flags, event.flag) == event.action and not _rest.has(event.flag))
    }

    if not @live.has(flag) {
      events.add(Event { action: if @history.has(flag) { :restored } else { :raised }, flag })
    }
  }

  @history.add_all(current)
  @live = current
  events
}

spec fn action_for(before: Board, flags: [Flag], flag: Flag) -> Action? {
  if before.live.has(flag) == flags.has(flag) { return none }
  if not flags.has(flag) { return :withdrawn }
  if before.history.has(flag) { :restored } else { :raised }
}

// A flag keeps its number from when it's raised, and no other flag is ever given it.
pub fn Board.number_of(self, flag: Flag) -> Int {
  require @history.has(flag)

  1 + (@history.position(flag) else panic("the flag has been raised"))
}

pub fn Board.new() -> Board { Board {} }
