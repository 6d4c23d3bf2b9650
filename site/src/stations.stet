// A card for each spot, with the buttons that click from it.
import icons { Icon }
import ./listening { Source }
import ./rules/room { Spot }

pub view Stations() {
  <div class="stations">
    for spot in Spot.all { <Station spot={spot}/> }
  </div>
}

view Station(spot: Spot) {
  <section
    class="station"
    id="station-{spot.name}"
    class.current={listening.spot == spot}
    aria-label="Spot {spot.letter}"
  >
    <div class="heading">
      <h3>{spot.letter}</h3>
    </div>
    <div class="buttons">
      <ListenButton spot={spot} source={:hidden} label="Dark room"/>
      <ListenButton spot={spot} source={:yours} label="Your room"/>
      <button
        class="small"
        aria-label="Both from {spot.letter}"
        on.click={listening.listen(spot, [:hidden, :yours])}
      >
        <Icon name={icons.arrow_right_left}/>"Both"
      </button>
    </div>
  </section>
}

view ListenButton(spot: Spot, source: Source, label: Str) {
  <button
    class="small from-{source.name}"
    class.sounding={listening.click_in(source)?.spot == spot}
    aria-label="{label} from {spot.letter}"
    on.click={listening.listen(spot, [source])}
  >
    <Icon name={icons.volume_2}/>{label}
  </button>
}
