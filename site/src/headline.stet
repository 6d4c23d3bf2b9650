// The room's name, with its advice while it's dark and the result once it's lit.
import icons { Icon }
import ./game
import ./room_picker
import ./rules/layout { standing }

pub view Headline() {
  live is_matching = game.room.accepts(standing(game.current.layout))

  <div id="headline" class="headline" class.won={game.current.is_lit}>
    <h2>"{game.number}. {game.room.title}"</h2>
    <p role="status">
      if not game.current.is_lit {
        {game.room.note}
      } else if not @is_matching {
        "Your room no longer matches. Is there another shape that would?"
      } else {
        <strong>
          if game.current.had_help { "A match!" } else { "A match, by ear alone!" }
        </strong>
        " The dashes show where your panels stand."
      }
    </p>
    <button class="ghost small" on.click={room_picker.ask_to_start_over()}>"Start over"</button>
    if game.current.is_lit {
      <button class="primary" on.click={room_picker.enter_next()}>
        "Next room"<Icon name={icons.arrow_right}/>
      </button>
    }
  </div>
}
