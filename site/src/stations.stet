// A card for each spot, with how the rooms compare there and the buttons that click from it.
import icons { Icon }
import ./listening { Source }
import ./rules/closely { all_echoes }
import ./rules/pairing { Comparison }
import ./rules/room { Spot }
import ./strip { Strip }

pub view Stations() {
  <div class="stations">
    for spot in Spot.all { <Station spot={spot}/> }
  </div>
}

view Station(spot: Spot) {
  <section
    class="station"
    id="station-{spot.name}"
    class.current={listening.spot == spot}
    aria-label="Spot {spot.letter}"
  >
    <div class="heading">
      <h3>{spot.letter}</h3>
      <Tally spot={spot}/>
    </div>
    if listening.shows_strip { <Strip spot={spot}/> }
    <Picker spot={spot}/>
    <div class="buttons">
      <ListenButton spot={spot} source={:hidden} label="Dark room"/>
      <ListenButton spot={spot} source={:yours} label="Your room"/>
      <button
        class="small"
        aria-label="Both from {spot.letter}"
        on.click={listening.listen(spot, [:hidden, :yours])}
      >
        <Icon name={icons.arrow_right_left}/>"Both"
      </button>
      <ListenButton spot={spot} source={:together} label="Together"/>
    </div>
  </section>
}

view Picker(spot: Spot) {
  live pick = listening.pick_at(spot)

  <div class="picker">
    <StepButton spot={spot} by={-1} label="Earlier">
      <Icon name={icons.chevron_left}/>"Earlier"
    </StepButton>
    <p class="pick" class.single={@pick != all_echoes} aria-live="polite">
      if @pick == all_echoes {
        "All echoes"
      } else if listening.total_at(spot) is some(total) {
        "Echo {@pick} of {total}"
      } else {
        "Echo {@pick}"
      }
    </p>
    <StepButton spot={spot} by={1} label="Later">
      "Later"<Icon name={icons.chevron_right}/>
    </StepButton>
  </div>
}

view StepButton(spot: Spot, by: Int, label: Str, children: view()) {
  <button
    class="small"
    aria-label="{label} at {spot.letter}"
    disabled={not listening.can_step(spot, by)}
    on.click={listening.step(spot, by)}
  >
    children()
  </button>
}

view Tally(spot: Spot) {
  live compared = listening.comparison_at(spot)

  if listening.pick_at(spot) != all_echoes and not listening.can_count_pairs(spot) {
    <p class="tally">"Listen to all echoes to compare"</p>
  } else if not listening.has_heard(spot) {
    <p class="tally">"Not heard yet"</p>
  } else if not listening.can_count_pairs(spot) {
    <p class="tally">"Listen to your room to compare"</p>
  } else if @compared.is_match() {
    <p class="tally matched"><Icon name={icons.check}/>"Sounds the same"</p>
  } else {
    <p class="tally counted">{count_pairs(@compared)}</p>
  }
}

fn count_pairs(compared: Comparison) -> Text {
  pairs = "{compared.paired()} of {compared.hidden.size.with_noun("echo", "echoes")} paired"
  if compared.strays() == 0 { return pairs }
  "{pairs} · {compared.strays().with_noun("stray", "strays")}"
}

view ListenButton(spot: Spot, source: Source, label: Str) {
  <button
    class="small from-{source.name}"
    class.sounding={
      listening.sounding is some(click) and click.source == source and click.spot == spot
    }
    aria-label="{label} from {spot.letter}"
    on.click={listening.listen(spot, [source])}
  >
    <Icon name={icons.volume_2}/>{label}
  </button>
}
