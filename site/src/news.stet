// A slow reply can arrive after a newer one, and Stet draws whichever came last. That could take
// back an order to stop, so screens draw the board and the viewer's own status through these.
//
// A lower revision is only believed if it was asked for after the higher one came, since the server
// has then gone back to a backup.
import ../../src/account { Me }
import ../../src/board { Board }

// These outlast a change of screen, since Back brings up the results that a screen was left with.
var kept_board: Board? = none
pub var kept_me: Me? = none

pub helper newest_board(sent: Board) {
  live is_old = sent.revision < (@kept_board?.revision else 0)
  pub live value = if @is_old { @kept_board else sent } else { sent }

  task keep {
    restart on sent

    @kept_board = @value

    // Only asking again tells a slow reply from a server that has gone back.
    while @is_old {
      @kept_board = await Server.board.current() catch _ {
        await sleep(5s)
        continue
      }

      return
    }
  }
}

pub helper newest_me(sent: Me) {
  live is_old = sent.revision < (@kept_me?.revision else 0)
  pub live value = if @is_old { @kept_me else sent } else { sent }

  task keep {
    restart on sent

    @kept_me = @value
  }
}

pub fn ask_about_me() {
  known = @kept_me?.revision else 0
  answer = await Server.account.me()
  is_overtaken = known <= answer.revision < (@kept_me?.revision else 0)
  if not is_overtaken { @kept_me = answer }
}
