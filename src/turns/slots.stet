// Changes to how many teams may send at once.
part of turns

// Returns whether the number is in force yet. A slot that's in use isn't taken away until its turn
// has ended.
pub fn Turns.set_slots(edit self, slots: Slots) -> Bool {
  // It's in force at once, unless more teams than that are sending.
  claim result == ((old self).sending_count() <= slots)
  claim if result {
    @capacity.slots == slots and @lowering_to is none
  } else {
    @lowering_to == slots
  }

  // **A change of slots** cuts no turn short, and costs nobody their place or their credit.
  claim @only_begins_turns(old self) and @serves_in_order(old self)
  claim @keeps_clock_and_grace(old self)

  @move_slots_toward(slots)
  @grant_turns()
  @lowering_to is none
}

fn Turns.move_slots_toward(edit self, slots: Slots) {
  @capacity.slots = max(slots, @sending_count())
  @lowering_to = if slots < @capacity.slots { slots } else { none }
}
