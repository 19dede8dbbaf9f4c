// What a busker can do with a turn, and the record of what came of it.
import ./street { Act, Effect, Group }

pub type Move = perform(Act) | pass_hat

// `partner` is the seat that got half. It's none only if nobody else had performed.
pub data Hat { crowd: Group, partner: Int? }

pub type Outcome = performed(act: Act, effect: Effect) | collected(Hat)

// A seat is a position in the order of play, from 0.
pub data Turn { seat: Int, outcome: Outcome }
