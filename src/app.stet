// The state of the game. This module knows nothing about the screen.
import ./statement { Phrase, Statement }

pub type App { pub readonly declaration: Statement }

pub fn App.new() -> App {
  moons = Phrase { noun: :moon, amount: :exactly(:three) }
  App { declaration: Statement { who: Phrase { noun: :baker }, verb: :bring, goods: moons } }
}
