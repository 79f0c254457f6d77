// A morning's best is the least that its longest wait has been, and is kept by the morning's name.
import ./mornings { Morning }

pub fn keep_best(edit waits: Map<Text, Size>, morning: Morning, wait: Size) {
  claim waits.get(morning.name) == min(wait, (old waits).get(morning.name) else wait)

  // No best is lost or gets worse, and no other morning gets the credit.
  claim every name, best in old waits { waits.get(name) is some(kept) and kept <= best }
  claim every other: Morning {
    other == morning or waits.get(other.name) == (old waits).get(other.name)
  }

  if waits.get(morning.name) is some(best) and best <= wait { return }
  waits[morning.name] = wait
}
