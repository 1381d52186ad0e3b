// The rooms that newcomers have been given during one announcement.
import ./rule { Rule, after_rule, nobody_comes_to }
import ./step { Room }

pub type Register {
  pub readonly rule: Rule,
  pub readonly housed: List<Room>,
  pub readonly tipped: List<Room> = [],  // Those of them that granted a wish.
}
  // A newcomer never shares a room, either with a guest or with another newcomer.
  claim every room in @housed { nobody_comes_to(@rule, room) }
  claim every later in 0..@housed.size {
    every earlier in 0..later { @housed[earlier] != @housed[later] }
  }
  claim every room in @tipped { @housed.has(room) }

pub type Answer = welcome | taken(by_guest_from: Room) | has_newcomer

pub fn Register.new(take rule: Rule) -> Register {
  claim result.rule == rule and result.housed.is_empty() and result.tipped.is_empty()

  Register { rule, housed: [] }
}

pub fn Register.check_in(edit self, room: Room, has_tip: Bool = false) -> Answer {
  claim (result == :welcome) == (nobody_comes_to(@rule, room) and not (old @housed).has(room))
  claim if result is :taken(origin) { after_rule(@rule, origin) == room }
  claim @housed == if result == :welcome { old @housed + [room] } else { old @housed }
  claim @tipped == if result == :welcome and has_tip { old @tipped + [room] } else { old @tipped }
  claim @rule == old @rule

  if @rule.origin(room) is some(origin) { return :taken(origin) }
  if @housed.has(room) { return :has_newcomer }
  @housed.push(room)
  if has_tip { @tipped.push(room) }
  :welcome
}
