// Which processes are the program's. The samples count these, and signals go to these alone.
import ./processes { Stat }

spec fn is_root(process: Stat, leader: Int, known: [Stat]) -> Bool {
  process.session == leader or any earlier in known {
    earlier.pid == process.pid and earlier.start_time == process.start_time
  }
}

spec fn has_parent_in(process: Stat, others: [Stat]) -> Bool {
  any other in others { other.pid == process.parent }
}

// Finds the leader's session, those of `known` that are still there, and all their descendants,
// since a launcher may give its children sessions of their own.
pub fn find(everyone: [Stat], leader: Int, known: [Stat]) -> List<Stat> {
  // Nobody is left out.
  claim every process in everyone {
    if is_root(process, leader, known) or has_parent_in(process, result) { result.has(process) }
  }

  // Nobody is unrelated: a line of parents leads from each member back to a root.
  claim every at, member in result {
    everyone.has(member) and (is_root(member, leader, known) or has_parent_in(member, result[..at]))
  }

  var members = List<Stat>(), others = List<Stat>()
  for at, process in everyone {
    invariant every seen in everyone[..at] { members.has(seen) or others.has(seen) }

    if process.session == leader or known.any(earlier => earlier.is_same_process(process)) {
      members.push(process)
    } else {
      others.push(process)
    }
  }

  var done = 0
  while done < members.size {
    invariant every process in everyone { members.has(process) or others.has(process) }
    invariant every other in others {
      not is_root(other, leader, known) and not has_parent_in(other, members[..done])
    }

    parent = members[done].pid
    members.extend(others.filter(process => process.parent == parent))
    others.retain(process => process.parent != parent)
    done += 1
  }

  members
}
