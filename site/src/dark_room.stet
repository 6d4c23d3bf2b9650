// The hidden room. Its walls aren't on the page at all until it's been matched.
import icons { Icon }
import ./floor { Grid }
import ./game
import ./heard
import ./hints
import ./listening
import ./lit_room { LitRoom }
import ./spots { Spots }
import ./strip_switch

pub view DarkRoom() {
  <section class="side hidden-room" aria-label="The dark room">
    <div class="frame">
      <h2>
        if game.current.is_lit { "Lights on" } else { "The dark room" }
      </h2>
      <svg
        id="dark-room"
        class="floor"
        viewBox={floor.view_box}
        role="group"
        aria-label="Its floor"
      >
        <Grid/>
        if game.current.is_lit { <LitRoom/> }
        <Spots source={:hidden}/>
      </svg>
      <p class="caption" role="status">{caption()}</p>
    </div>
    <div class="tools">
      <div class="switches">
        <label>
          <input
            type="checkbox"
            role="switch"
            checked={strip_switch.is_on}
            on.change={strip_switch.set(checked)}
          />
          "Echo strip"
        </label>
        <label>
          <input
            type="checkbox"
            role="switch"
            checked={listening.repeats}
            on.change={listening.set_repeats(checked)}
          />
          "Repeat"
        </label>
      </div>
      <button class="ghost small" disabled={not hints.can_ask} on.click={hints.ask()}>
        <Icon name={icons.lightbulb}/>"Hint"
      </button>
    </div>
  </section>
}

fn caption() -> Text {
  if hints.shown() is some(hint) { return hints.in_words(hint) }
  if heard.has_begun { return "" }
  "There are walls here that you can't see. Put on headphones, and click a spot."
}
