// The game in progress, which is saved in the browser and is the same in every tab.
import json { Json }
import storage
import ./rules/words { Statement }
import ./story/game { Game }
import ./story/peoples { People }

data Saved { game: Game = Game {} }
Saved is Json

live store = storage.slot("guest-room", Saved {})

pub live game = @store.value.game

pub fn make_contact(people: People) { @store.change(saved => saved.game.make_contact(people)) }

pub fn send(statement: Statement) { @store.change(saved => saved.game.send(statement)) }

pub fn set_out() { @store.change(saved => saved.game.set_out()) }

pub fn start_over() { @store.change(saved => saved.game = Game {}) }
