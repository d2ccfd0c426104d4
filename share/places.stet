// Where a household stands with a crew, which the server and the page both have to read.
import ./values { Answer }

// `hands` are those that the answer is about, and `more_asked` are asked for on top of a promise.
pub data ShownPlace { hands: Int, answer: Answer, more_asked: Int }

pub fn ShownPlace.promised(self) -> Int {
  if @answer is :promised { @hands } else { 0 }
}

// The hands in a request that's waiting for the household's answer, beyond any that it promised.
pub fn ShownPlace.awaited(self) -> Int {
  if @answer is :asked { @hands } else { @more_asked }
}

pub fn ShownPlace.is_waiting(self) -> Bool { @answer is :asked or @more_asked > 0 }
