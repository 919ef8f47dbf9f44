// Why nothing but the end of a spell gives a cell a flood time, or alters one.
part of surface

proof fn keeping_keeps_times(before: Surface, after: Surface) {
  require after.keeps(before), after.directory.tiling == before.directory.tiling
  claim after.has_times_of(before)
}

proof fn likeness_keeps_times(before: Surface, after: Surface) {
  require after.is_like(before), after.directory.tiling == before.directory.tiling
  require after.directory.places.size == before.directory.places.size
  claim after.has_times_of(before)
}

proof fn editing_keeps_times(before: Surface, after: Surface, seat: Seat) {
  require before.is_seated(), has_edited(before, after, seat)
  require after.directory.tiling == before.directory.tiling
  require identical(
    after.territories[seat.territory].holdings[seat.slot].patch.timing(),
    before.territories[seat.territory].holdings[seat.slot].patch.timing(),
  )

  claim after.has_times_of(before)

  editing_changes_one_patch(before, after, seat)
}

proof fn sweeping_keeps_times(before: Surface, after: Surface, job: Job) {
  require after.has_done(before, job), job is not :end_spell(_, _, _)
  require after.variants == before.variants, after.directory.tiling == before.directory.tiling
  require after.directory.places.size == before.directory.places.size
  claim after.has_times_of(before)
}
