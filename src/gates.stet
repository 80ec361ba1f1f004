// Who has one right in a folder, by its mode and its POSIX ACL.

pub table Right | bit: Int {
  list          | 4
  enter         | 1
}

// Whether each user or group that's named has the right, by id, and whether anyone else does.
pub data Gate { users: Map<Int, Bool>, groups: Map<Int, Bool>, others: Bool }

// Linux gives an ACL as a version, and then entries with a tag, some rights and an id.
const acl_header_bytes = 4
const acl_entry_bytes = 8
const named_user_tag = 2
const owning_group_tag = 4
const named_group_tag = 8

// `acl` is empty if the folder has none.
pub fn Gate.of(right: Right, owner: Int, group: Int, mode: Int, acl: [u8]) -> Gate {
  var gate = Gate { users: Map(), groups: Map(), others: mode & right.bit != 0 }

  // With an ACL, the mode's group bits are its mask. Linux ignores an ACL whose mask is 0.
  mask = (mode >> 3) & 0o7
  if acl.is_empty() or mask == 0 {
    gate.groups[group] = mask & right.bit != 0
  } else {
    for entry in acl[acl_header_bytes..].chunks(acl_entry_bytes) {
      (some(tag), some(rights), some(id)) =
        (entry.le16(0), entry.le16(2), entry.le32(4)) else panic("an ACL has whole entries")
      is_allowed = Int(rights) & mask & right.bit != 0
      if tag == named_user_tag {
        gate.users[id] = is_allowed
      } else if tag == owning_group_tag or tag == named_group_tag {
        key = if tag == owning_group_tag { group } else { Int(id) }
        gate.groups[key] = is_allowed or gate.groups.get(key) == true
      }
    }
  }

  // The owner can always change the mode.
  gate.users[owner] = true
  gate
}

data Person { user: Int, groups: List<Int> }

// Linux goes by the user's own entry, or else by the best of their groups, or else by the rest.
spec fn passes(person: Person, gate: Gate) -> Bool {
  if gate.users.get(person.user) is some(is_allowed) {
    is_allowed
  } else if any group in person.groups { gate.groups.has(group) } {
    any group in person.groups { gate.groups.get(group) == true }
  } else {
    gate.others
  }
}

// Whether all who pass this gate, apart from the `exempt` users, are sure to pass the next one,
// whichever groups they're in.
pub fn Gate.leads_through(self, next: Gate, exempt: [Int]) -> Bool {
  claim if result {
    every person: Person {
      if passes(person, self) and not exempt.has(person.user) { passes(person, next) }
    }
  }

  admits_unnamed_users = @others or @groups.any((_, is_allowed) => is_allowed)
  next_admits_any_group = next.others and next.groups.all((_, is_allowed) => is_allowed)

  stops_a_named_user = @users.any((user, is_allowed) => {
    is_allowed and not exempt.has(user) and not (next.users.get(user) else next_admits_any_group)
  })

  singles_out_a_user = next.users.any((user, is_allowed) => {
    not is_allowed and not exempt.has(user) and not @users.has(user) and admits_unnamed_users
  })

  stops_a_group = @groups.any((group, is_allowed) => {
    is_allowed and not (next.groups.get(group) else next_admits_any_group)
  })

  stops_others = @others
    and (not next.others
      or next.groups.any((group, is_allowed) => not is_allowed and not @groups.has(group)))

  not (stops_a_named_user or singles_out_a_user or stops_a_group or stops_others)
}
