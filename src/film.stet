// Records a session turn by turn, for drawing. This is where exact fractions become floats.
import ./fraction { Fraction }
import ./games { Turns }
import ./lessons { Lesson }
import ./orders { Order }
import ./session { Session }

pub data Level { fortune: Int, chance: F64 }
pub data Flow { from: Int, to: Int, chance: F64 }

// How things stand after a turn, and what flowed during it. The levels are sorted by fortune.
pub data Frame { levels: List<Level>, flows: List<Flow>, expected: Fraction, player: Int }

// Frame 0 is the start, and frame n follows turn n.
pub data Film { order: Order, frames: List<Frame> }

pub fn record(lesson: Lesson, order: Order, turns: Turns, seed: Int) -> Film {
  var session = Session.new(lesson.start, seed)
  var frames: List<Frame> = [snapshot(session, [])]
  for played in 0..turns {
    game = orders.next_game(lesson.games, order, played)
    streams = session.distribution.streams(game)
    session.play(game)
    flows = streams.map(stream => {
      chance = Fraction.share(stream.weight, session.distribution.whole).to_float()
      Flow { from: stream.from.fortune, to: stream.to.fortune, chance }
    })

    frames.push(snapshot(session, flows))
  }

  Film { order, frames }
}

fn snapshot(session: Session, take flows: List<Flow>) -> Frame {
  fortunes = session.distribution.fortunes()
  Frame {
    levels: fortunes.map(((fortune, chance)) => Level { fortune, chance: chance.to_float() }),
    flows,
    expected: session.distribution.expected_fortune(),
    player: session.player.state.fortune,
  }
}
