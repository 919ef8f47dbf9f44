// Why 32-bit floats come close enough to a weir's formula.
part of flow

proof fn weir_is_close(rounded: F32, head: F64, physics: Physics, ms: Int) {
  require 1.0 <= head <= 4e10, 0.0 <= F64(rounded) <= 1.00001 * head, 0 < ms <= 10_000
  claim is_within_weir(over_weir(rounded, physics.step(ms).weir), head, physics, ms)

  spec weir = physics.step(ms).weir
  spec exact = 1.7e-3 * F64(ms) / F64(physics.cell_size)
  prove 0.0 <= F64(weir) <= 1.00001 * exact
  prove 0.0 <= rounded <= 5e10
  prove 0.0 <= F64(rounded.sqrt()) <= 1.00001 * head.sqrt()
  prove 0.0 <= F64(weir * rounded) <= 1.00003 * exact * head
  prove 0.0 <= F64(weir * rounded * rounded.sqrt()) <= 1.00005 * exact * head * head.sqrt()
  prove F64(over_weir(rounded, weir)) <= F64(weir * rounded * rounded.sqrt())
}
