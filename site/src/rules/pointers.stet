// Which of the pointers on the wall counts. Only one does at a time, so a palm spoils no stroke.

pub data Pointer { id: Int, is_finger: Bool }

// `down` has the id of each one that's pressing, whether or not it counts.
pub type Pointers { down: Set<Int> = Set(), pub readonly active: Pointer? = none }
  claim if @active is some(pointer) { @down.has(pointer.id) }

pub fn Pointers.new() -> Pointers { Pointers {} }

// Returns whether it counts, in place of any other.
pub fn Pointers.press(edit self, pointer: Pointer) -> Bool {
  // No number of fingers can shut out a pen or a mouse. Only another of those can.
  claim if not pointer.is_finger {
    result != ((old @active) is some(it) and not it.is_finger and it.id != pointer.id)
  }

  // A finger counts just when nothing else is down.
  claim if pointer.is_finger {
    result == every id in old @down { id == pointer.id }
  }

  claim @active == if result { some(pointer) } else { old @active }
  claim every id: Int { @down.has(id) == (id == pointer.id or (old @down).has(id)) }

  counts = if pointer.is_finger {
    @down.all(id => id == pointer.id)
  } else {
    @active.map(it => it.is_finger or it.id == pointer.id) else true
  }

  @down.add(pointer.id)
  if counts { @active = pointer }
  counts
}

// Returns whether it was the one that counted. No other takes its place.
pub fn Pointers.lift(edit self, id: Int) -> Bool {
  claim result == ((old @active)?.id == id)
  claim @active == if result { none } else { old @active }
  claim every other: Int { @down.has(other) == (other != id and (old @down).has(other)) }

  counted = @active?.id == id
  if counted { @active = none }
  @down.swap_remove(id)
  counted
}

// Whether its moves count. While none is active, so do those of a pen or a mouse that's hovering.
pub fn Pointers.follows(self, id: Int) -> Bool {
  claim if @active?.id == id { result }

  // One that has been ignored or taken over from does nothing, for as long as it stays down.
  claim if result and @down.has(id) { @active?.id == id }

  if @active is some(it) { it.id == id } else { not @down.has(id) }
}
