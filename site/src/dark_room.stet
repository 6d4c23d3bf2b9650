// The hidden room. Its walls aren't on the page at all until it's been matched.
import icons { Icon }
import ./floor { Grid }
import ./game
import ./hints
import ./listening
import ./lit_room { LitRoom }
import ./rules/room { Spot }
import ./spots { Spots }

pub view DarkRoom() {
  <section class="side hidden-room" aria-label="The dark room">
    <div class="frame">
      <h2>"The dark room"</h2>
      <svg
        id="dark-room"
        class="floor"
        viewBox={floor.view_box}
        role="group"
        aria-label="Its floor"
      >
        <Grid/>
        if game.current.is_lit { <LitRoom/> }
        <Spots source={:hidden}/>
      </svg>
      if not Spot.all.any(spot => listening.has_heard(spot)) {
        <p class="caption">
          "There are walls here that you can't see. Put on headphones, and click a spot."
        </p>
      }
    </div>
    <div class="tools">
      <div class="switches">
        <label>
          <input
            type="checkbox"
            role="switch"
            checked={listening.shows_strip}
            on.change={listening.set_strip(checked)}
          />
          "Echo strip"
        </label>
        <label>
          <input
            type="checkbox"
            role="switch"
            checked={listening.repeats}
            on.change={listening.set_repeats(checked)}
          />
          "Repeat"
        </label>
      </div>
      <button class="ghost small" disabled={not hints.can_ask} on.click={hints.ask()}>
        <Icon name={icons.lightbulb}/>"Hint"
      </button>
    </div>
  </section>
}
