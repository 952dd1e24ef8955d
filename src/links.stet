// Lists of numbers that lead from each of some things to others, such as from an item to tables.

pub type Links = List<List<u32>>

pub spec fn leads(links: [List<u32>], from: Int, to: Int) -> Bool {
  0 <= from < links.size and 0 <= to < 1 << 32 and links[from].has(u32(to))
}

// Returns, in order, all that any of these lead to.
pub fn follow(links: [List<u32>], starts: [u32]) -> List<u32> {
  claim every end: u32 {
    result.has(end) == any start in starts { leads(links, start, end) }
  }

  claim are_rising(result)

  var ends = List<u32>()
  for start in starts { ends.extend(links[start]) }

  in_order(ends)
}

fn in_order(take numbers: List<u32>) -> List<u32> {
  claim are_rising(result) and every number: u32 { result.has(number) == (old numbers).has(number) }

  numbers.sort()
  numbers.dedup()
  numbers
}

pub spec fn are_rising(numbers: [u32]) -> Bool {
  every later, number in numbers {
    every earlier in 0..later { numbers[earlier] < number }
  }
}

// The links lead to numbers below `count`.
pub fn reversed(links: [List<u32>], count: Size) -> Links {
  claim result.size == count and links.size <= 1 << 32
  claim every start, ends in links {
    every end in ends { leads(result, end, start) }
  }

  var back = List.filled(count, List<u32>())
  for start, ends in links { add_to_each(edit back, ends, u32(start)) }

  back
}

fn add_to_each(edit links: [List<u32>], starts: [u32], end: u32) {
  claim every start, ends in links { (old links)[start].is_prefix_of(ends) }
  claim every start in starts { leads(links, start, end) }

  for start in starts { links[start].push(end) }
}

// Both lists are by group.
pub data Groups<T: Plain + Key> { members: List<List<T>>, users: Links }

pub spec fn Groups.has(self, user: Int, thing: T) -> Bool {
  any group in 0..@members.size { @members[group].has(thing) and leads(@users, group, user) }
}

// `used` has the things that each user has. Those that have just the same users make one group.
pub fn group_by_users<T: Plain + Key>(used: [List<T>]) -> Groups<T> {
  claim every user, things in used {
    every thing in things { result.has(user, thing) }
  }

  claim every users in result.users {
    every user in users { user < used.size }
  }

  all = users_of(used)
  var numbers = Map<List<u32>, ()>(), members = List<List<T>>()
  for index in 0..all.size {
    invariant members.size == numbers.size
    invariant every done in 0..index {
      numbers.position(all.value_at(done)) is some(group) and members[group].has(all.key_at(done))
    }

    invariant every users, _ in numbers {
      every user in users { user < used.size }
    }

    group = numbers.position_or_insert(all.value_at(index), ())
    if group == members.size { members.push([]) }
    members[group].push(all.key_at(index))
  }

  Groups { members, users: numbers.keys() }
}

fn users_of<T: Plain + Key>(used: [List<T>]) -> Map<T, List<u32>> {
  claim has_users(result, used, used.size)

  var all = Map<T, List<u32>>()
  for user, things in used { add_user(edit all, things, u32(user)) }

  all
}

// It has the first few users under each of their things, and has no other user.
spec fn has_users<T: Plain + Key>(all: Map<T, List<u32>>, used: [List<T>], count: Int) -> Bool {
  (every _, users in all {
    every user in users { user < count }
  })
    and every user in 0..min(count, used.size) {
      every thing in used[user] { has_user(all, thing, user) }
    }
}

spec fn has_user<T: Plain + Key>(all: Map<T, List<u32>>, thing: T, user: Int) -> Bool {
  0 <= user < 1 << 32 and all.get(thing) is some(users) and users.has(u32(user))
}

fn add_user<T: Plain + Key>(edit all: Map<T, List<u32>>, things: [T], added: u32) {
  proved require every _, users in all {
    every user in users { user <= added }
  }

  claim every _, users in all {
    every user in users { user <= added }
  }

  claim every thing, users in old all {
    all.get(thing) is some(later) and users.is_prefix_of(later)
  }

  claim every thing in things { has_user(all, thing, added) }

  for thing in things { all.get_or_insert(thing, []).push(added) }
}
