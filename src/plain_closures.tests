// The plain version of a Timeline, which looks ahead over a whole run.
import ./closures { Closure }

// `blocked` has each ten seconds of the run.
pub fn closures_in(blocked: [Bool]) -> List<Closure> {
  var found = List<Closure>(), at = 0
  while blocked[at..].find(true) is some(wait) {
    from = at + wait
    at = from
    while at + 30 <= blocked.size and blocked[at..at + 30].has(true) { at += 1 }
    if at + 30 > blocked.size { return found + [Closure { from: 10 * from }] }
    found.push(Closure { from: 10 * from, until: 10 * at })
  }

  found
}
