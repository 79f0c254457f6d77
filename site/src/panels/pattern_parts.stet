// The parts that show or edit a pattern. "Your pattern", the suggestion, the timetable and the help
// share them.
import icons { Icon }
import ../rules/pattern { Change, Pattern }
import ../rules/stations { Station, midway }

// `whose` goes in each label, to tell one pattern's buttons from another's, as in " at 07:30".
pub view CabinButtons(current: Pattern, whose: Str = "", next: Int? = none, on.change: Change) {
  <div class="cabins">
    for place, station in current.cabins key place {
      <button
        class="plain"
        class.next={place == next}
        aria-label="Cabin {place + 1}{whose}: {use_of(station)}"
        on.click={on.change(:cycle(place))}
      >
        <CabinIcon station={station}/>
        <small>{use_of(station)}</small>
      </button>
    }
  </div>
}

pub view ShutOutWarning(current: Pattern) {
  if current.count_for(:wayra) == 0 {
    <p class="warning" role="alert">
      "With no open cabin, nobody can leave Alto Wayra for Centro."
    </p>
  }
}

pub view PatternButtons(current: Pattern, whose: Str = "", on.change: Change) {
  <div class="row end">
    <button
      class="small ghost"
      aria-label="Open all{whose}"
      disabled={current.reserved() == 0}
      on.click={on.change(:open_all)}
    >
      "Open all"
    </button>
    <button
      class="small icon"
      aria-label="Remove the last cabin{whose}"
      data-tip="Remove the last cabin"
      disabled={not current.can_shrink()}
      on.click={on.change(:shrink)}
    >
      <Icon name={icons.minus}/>
    </button>
    <button
      class="small icon"
      aria-label="Add a cabin{whose}"
      data-tip="Add a cabin"
      disabled={not current.can_grow()}
      on.click={on.change(:grow)}
    >
      <Icon name={icons.plus}/>
    </button>
  </div>
}

pub view CabinIcon(station: Station) {
  <svg class="for-{station.name}" viewBox="0 0 44 46" aria-hidden="true">
    <path d="M0 1h44M22 1v10"/>
    <rect class="body" x="4" y="9" width="36" height="36" rx="8"/>
    <rect class="window" x="7" y="14" width="30" height="19" rx="4"/>
    if station != :wayra { <text x="22" y="29">{station.initial()}</text> }
  </svg>
}

fn use_of(station: Station) -> Text {
  if station == :wayra { "Open" } else { station.label }
}

pub fn summary(pattern: Pattern) -> Text {
  if pattern.reserved() == 0 { return "Every cabin is open to riders at the top." }
  served = midway.filter(station => pattern.count_for(station) > 0)
  shares = served.map(station => "{pattern.count_for(station)} for {station.label}")
  "Reserves {pattern.reserved()} in every {pattern.cabins.size}: {shares.join(", ")}."
}
