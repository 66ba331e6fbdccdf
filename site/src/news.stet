// A slow reply can arrive after a newer one, and Stet draws whichever came last. That could take
// back an order to stop, so screens draw the board and the viewer's own status through these.
import ../../src/account { Me }
import ../../src/board { Board }

// ## Which reply is believed

trait Revised { revision_number(self) -> Int }

Board is Revised {
  fn revision_number(self) -> Int { @revision }
}

Me is Revised {
  fn revision_number(self) -> Int { @revision }
}

// The newest reply to one query.
data Kept<T: Revised + Copy> { reply: T? = none }

fn Kept.revision(self) -> Int { @reply?.revision_number() else 0 }

fn Kept.is_newer_than(self, sent: T) -> Bool { sent.revision_number() < @revision() }

fn Kept.newer_of(self, sent: T) -> T {
  if @is_newer_than(sent) { @reply else sent } else { sent }
}

// This is the only way back to a lower revision. If an answer is older than what was `known` when
// it was asked for, it can't just be slow, and so the server has gone back to a backup.
fn Kept.take_answer(edit self, known: Int, take answer: T) {
  if answer.revision_number() < known or not @is_newer_than(answer) { @reply = answer }
}

// These outlast a change of screen, since Back brings up the results that a screen was left with.
var kept_board = Kept<Board> {}
var kept_me = Kept<Me> {}

fn ask_about_board() {
  known = @kept_board.revision()
  answer = await Server.board.current()
  @kept_board.take_answer(known, answer)
}

pub fn ask_about_me() {
  known = @kept_me.revision()
  answer = await Server.account.me()
  @kept_me.take_answer(known, answer)
}

pub live last_word_on_me = @kept_me.reply

// ## For screens
// Give each of these its query's result, and draw its `newest`.

pub helper follow_board(sent: Board) {
  pub live newest = @kept_board.newer_of(sent)

  task keep {
    restart on sent

    @kept_board.reply = @newest

    // Only asking again tells a slow reply from a server that has gone back.
    while @kept_board.is_newer_than(sent) {
      await ask_about_board() catch _ {
        await sleep(5s)
        continue
      }

      return
    }
  }
}

// This needn't ask again, since connection.stet does that every few seconds.
pub helper follow_me(sent: Me) {
  pub live newest = @kept_me.newer_of(sent)

  task keep {
    restart on sent

    @kept_me.reply = @newest
  }
}
