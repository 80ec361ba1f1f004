fn acl_of(entries: [(u16, u16, u32)]) -> List<u8> {
  var acl = List<u8>()
  acl.put_le32(2)
  for (tag, rights, id) in entries {
    acl.put_le16(tag)
    acl.put_le16(rights)
    acl.put_le32(id)
  }

  acl
}

fn gate(users: [(Int, Bool)], groups: [(Int, Bool)], others: Bool) -> Gate {
  Gate { users: Map.of_pairs(users), groups: Map.of_pairs(groups), others }
}

test "a mode gives each right to the owner, the group and others" {
  expect Gate.of(:list, 1, 10, 0o751, []) == gate([(1, true)], [(10, true)], false)
  expect Gate.of(:enter, 1, 10, 0o741, []) == gate([(1, true)], [(10, false)], true)
}

test "an ACL's entries count, as far as its mask allows" {
  acl = acl_of([(1, 7, 0), (2, 0, 1), (2, 5, 2), (2, 0, 3), (4, 5, 0), (8, 0, 10), (8, 1, 20)])
  expect Gate.of(:list, 1, 10, 0o750, acl)
    == gate([(1, true), (2, true), (3, false)], [(10, true), (20, false)], false)
  expect Gate.of(:list, 1, 10, 0o710, acl)
    == gate([(1, true), (2, false), (3, false)], [(10, false), (20, false)], false)
  expect Gate.of(:list, 1, 10, 0o705, acl) == gate([(1, true)], [(10, false)], true)
}

type Id = Int where 1 <= it <= 3

data Drawn { users: List<(Id, Bool)>, groups: List<(Id, Bool)>, others: Bool }

fn Drawn.gate(self) -> Gate {
  gate(@users.map(((id, ok)) => (Int(id), ok)), @groups.map(((id, ok)) => (Int(id), ok)), @others)
}

fn lets_in(gate: Gate, user: Int, groups: [Int]) -> Bool {
  answers = groups.filter_map(group => gate.groups.get(group))
  gate.users.get(user) else if answers.is_empty() { gate.others } else { answers.has(true) }
}

test "there's doubt only if somebody could be stopped" (first: Drawn, next: Drawn) {
  var is_anyone_stopped = false
  for user in 2..=4 {
    for membership in 0..8 {
      groups = [1, 2, 3].filter(group => (membership >> (group - 1)) & 1 == 1)
      if lets_in(first.gate(), user, groups) and not lets_in(next.gate(), user, groups) {
        is_anyone_stopped = true
      }
    }
  }

  expect first.gate().leads_through(next.gate(), exempt: [1]) == not is_anyone_stopped
}
