// A card for each spot, with how the rooms compare there and the buttons that click from it.
import icons { Icon }
import ./comparisons
import ./game
import ./heard
import ./listening
import ./picks
import ./rules/closely { all_echoes }
import ./rules/memory { Heard, Source }
import ./rules/pairing { Comparison }
import ./rules/room { Spot }
import ./strip { Strip }
import ./strip_switch

pub view Stations() {
  <div class="stations">
    for spot in Spot.all { <Station spot={spot}/> }
  </div>
}

view Station(spot: Spot) {
  <section
    class="station"
    id="station-{spot.name}"
    class.current={listening.spot == spot}
    aria-label="Spot {spot.letter}"
  >
    <div class="heading">
      <h3>{spot.letter}</h3>
      <Tally spot={spot}/>
    </div>
    if strip_switch.is_on { <Strip spot={spot}/> }
    <Picker spot={spot}/>
    <div class="buttons">
      <ListenButton spot={spot} source={:hidden} label="Dark room"/>
      <ListenButton spot={spot} source={:yours} label="Your room"/>
      <button
        class="small"
        aria-label="Both from {spot.letter}"
        on.click={listening.listen(spot, [:hidden, :yours])}
      >
        <Icon name={icons.arrow_right_left}/>"Both"
      </button>
      <ListenButton spot={spot} source={:together} label="Together"/>
    </div>
  </section>
}

view Picker(spot: Spot) {
  live pick = picks.at(spot)

  <div class="picker">
    <StepButton spot={spot} by={-1} label="Earlier">
      <Icon name={icons.chevron_left}/>"Earlier"
    </StepButton>
    <p class="pick" class.single={@pick != all_echoes} aria-live="polite">
      if @pick == all_echoes {
        "All echoes"
      } else if picks.total_at(spot) is some(total) {
        "Echo {@pick} of {total}"
      } else {
        "Echo {@pick}"
      }
    </p>
    <StepButton spot={spot} by={1} label="Later">
      "Later"<Icon name={icons.chevron_right}/>
    </StepButton>
  </div>
}

view StepButton(spot: Spot, by: Int, label: Str, children: view()) {
  <button
    class="small"
    aria-label="{label} at {spot.letter}"
    disabled={not picks.can_step(spot, by)}
    on.click={picks.step(spot, by)}
  >
    children()
  </button>
}

// What a card says in place of its count, or none if it may count. The first row that fits applies.
// Without the strip, both rooms have to be heard, or a player could find a wall just by watching
// the count.
table advice(is_lit: Bool, shows_strip: Bool, so_far: Heard, is_picked: Bool) -> Str? {
  true | _    | _           | _    => none
  _    | _    | :both_rooms | _    => none
  _    | true | :dark_room  | _    => none
  _    | _    | _           | true => "Listen to all echoes to compare"
  _    | _    | :dark_room  | _    => "Listen to your room to compare"
  _    | _    | :nothing    | _    => "Not heard yet"
}

view Tally(spot: Spot) {
  live compared = comparisons.at(spot)
  live is_picked = picks.at(spot) != all_echoes

  if advice(game.current.is_lit, strip_switch.is_on, heard.at(spot), @is_picked) is some(words) {
    <p class="tally">{words}</p>
  } else if @compared.is_match() {
    <p class="tally matched"><Icon name={icons.check}/>"Sounds the same"</p>
  } else {
    <p class="tally counted">{count_pairs(@compared)}</p>
  }
}

fn count_pairs(compared: Comparison) -> Text {
  pairs = "{compared.paired()} of {compared.hidden.size.with_noun("echo", "echoes")} paired"
  if compared.strays() == 0 { return pairs }
  "{pairs} · {compared.strays().with_noun("stray", "strays")}"
}

view ListenButton(spot: Spot, source: Source, label: Str) {
  <button
    class="small from-{source.name}"
    class.sounding={
      listening.sounding is some(click) and click.source == source and click.spot == spot
    }
    aria-label="{label} from {spot.letter}"
    on.click={listening.listen(spot, [source])}
  >
    <Icon name={icons.volume_2}/>{label}
  </button>
}
