// The invariant of `slots`.
part of schedule

// Whether each stage that's been found to have a reader is last used by one that has a buffer.
spec fn are_used_by_loops(slots: [Slot], placed: [Placement], program: Program) -> Bool {
  slots.size == placed.size and every index, slot in slots {
    slot.placement == placed[index]
      and slot.last_use < slots.size
      and if program.uses_every_stage() and placed.last() is some(:output) {
        slot.last_use == index or placed[slot.last_use].is_buffered
      }
  }
}
