// What the proof knows about which faults may be asked about together.
part of questions

// Whether only open faults have levels, and two only share one if they're interchangeable: an open
// gate that has one of them is an `any` gate, and has the other too. The outcome shares with none.
pub spec fn are_levels(tree: Tree, standings: [Standing], levels: [Level?]) -> Bool {
  levels.size == tree.events.size
    and standings.size == tree.events.size
    and (every id, level in levels {
      if level is not none { tree.events[id] is :fault and standings[id] is :open }
    })
    and every one in 0..levels.size {
      every other in 0..levels.size {
        if one != other and levels[one] is not none and levels[one] == levels[other] {
          one != levels.size - 1 and every id, event in tree.events {
            if standings[id] is :open and event is :gate(gate) and gate.inputs.has(one) {
              gate.needed == 1 and gate.inputs.has(other)
            }
          }
        }
      }
    }
}

// Whether each only user is a real one, and the open gates before `end` have all been counted.
spec fn are_users(tree: Tree, standings: [Standing], found: [Users], end: Int) -> Bool {
  found.size == tree.events.size
    and standings.size == tree.events.size
    and (every id, users_of in found {
      if users_of is :only(user) {
        id < user < found.size and tree.events[user] is :gate(gate) and gate.inputs.has(id)
      }
    })
    and every id, event in tree.events {
      if id < end and standings[id] is :open and event is :gate(gate) {
        every input in gate.inputs { input < id and is_counted(found[input], id) }
      }
    }
}

spec fn is_counted(found: Users, user: Int) -> Bool {
  found is :several or (found is :only(only) and only == user)
}

// Whether an event's one user is an `any` gate.
spec fn is_own(tree: Tree, found: Users) -> Bool {
  found is :only(user) and tree.events.get(user) is some(:gate(gate)) and gate.needed == 1
}
