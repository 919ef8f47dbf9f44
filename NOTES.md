# Notes

## Open questions
- **How does water move "according to levels"?** The spec gives no law. This uses the local inertial
  equations with Manning's friction, as most city flood models do, with one roughness for the whole
  city. It hasn't been calibrated against a real flood.
- **When is a street impassable?** Here, when any cell along it has been 0.3 m deep, which the user
  can change. The water's speed isn't counted, and nothing says when a street opens again.
- **What is a pump's level rule?** Here, it starts at one water level and stops at a lower one.
- **Does rain differ across the city?** Here it doesn't.

## Rules that must always hold
1. No water is made or lost: what's stored is exactly the starting water, plus inflow, minus outflow.
2. No cell ever holds less than no water.
3. A pump runs only when its level rule calls for it.
4. Neither the number of threads nor the redrawing of their territories ever alters a depth.
5. Letting dry patches sleep never alters a depth.
6. A street is never reported as passable for longer than it is.
