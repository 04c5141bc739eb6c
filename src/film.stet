// Records a session turn by turn, for drawing. This is where exact fractions become floats.
import ./fraction { Fraction }
import ./games { State, Turns }
import ./opening { Opening }
import ./orders { Order }
import ./paths { game_for, is_average, paths_after, result_of }
import ./player { is_given_move, is_possible_move }
import ./session { Session }

pub data Level { fortune: Int, chance: F64 }
pub data Flow { from: Int, to: Int, chance: F64 }

// How things stand after a turn, and what flowed during it. The levels are sorted by fortune.
pub data Frame { levels: List<Level>, flows: List<Flow>, expected: Fraction, player: Int }

// Frame 0 is the start, and frame n follows turn n.
pub data Film { order: Order, frames: List<Frame> }

pub fn record(opening: Opening, turns: Turns) -> Film {
  spec lesson = opening.lesson
  spec order = opening.order
  claim result.order == order and result.frames.size == turns + 1
  claim every turn, frame in result.frames {
    is_average(frame.expected, paths_after(lesson, order, turn))
  }

  // The player sets out from the start, and each hop is one that the turn's game allows.
  claim result.frames[0].player == lesson.start
  claim every turn in 1..=turns {
    is_possible_move(
      game_for(lesson, order, turn),
      player_after(result.frames, turn - 1),
      player_after(result.frames, turn),
    )
  }

  // It acts out each given result on that result's turn.
  claim every turn in 1..=min(turns, opening.given.size) {
    is_given_move(
      game_for(lesson, order, turn),
      player_after(result.frames, turn - 1),
      player_after(result.frames, turn),
      opening.given[turn - 1],
    )
  }

  var session = Session.new(opening)
  var frames: List<Frame> = [snapshot(session, [])]
  for played in 0..turns {
    invariant identical(session.opening, opening) and session.turns_played == played
    invariant frames.size == played + 1 and frames[0].player == lesson.start
    invariant session.player.state == player_after(frames, played)
    invariant every turn, frame in frames {
      is_average(frame.expected, paths_after(lesson, order, turn))
    }

    invariant every turn in 1..=played {
      is_possible_move(
        game_for(lesson, order, turn),
        player_after(frames, turn - 1),
        player_after(frames, turn),
      )
    }

    invariant every turn in 1..=min(played, opening.given.size) {
      is_given_move(
        game_for(lesson, order, turn),
        player_after(frames, turn - 1),
        player_after(frames, turn),
        opening.given[turn - 1],
      )
    }

    streams = session.distribution.streams(session.next_game())
    session.play()
    flows = streams.map(stream => {
      chance = Fraction.share(stream.weight, session.distribution.whole).to_float()
      Flow { from: stream.from.fortune, to: stream.to.fortune, chance }
    })

    frames.push(snapshot(session, flows))
  }

  Film { order: opening.order, frames }
}

// The player's state, as someone who watches the film would work it out.
pub spec fn player_after(frames: [Frame], turn: Int) -> State {
  require 0 <= turn < frames.size

  fortune = frames[turn].player
  State {
    fortune,
    last: if turn == 0 { :neither } else { result_of(fortune - frames[turn - 1].player) },
  }
}

fn snapshot(session: Session, take flows: List<Flow>) -> Frame {
  fortunes = session.fortunes()
  Frame {
    levels: fortunes.map(((fortune, chance)) => Level { fortune, chance: chance.to_float() }),
    flows,
    expected: session.expected_fortune(),
    player: session.player.state.fortune,
  }
}
