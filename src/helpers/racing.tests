// Makes calls at the same moment. A simulation of the whole server only tries a few orders of its
// tasks, so each race is also run with each head start that a caller could have.
import tasks
import server/scenarios { Call, Reply, wait }

// Sends the calls together, and returns their replies. None may break a rule or panic.
pub fn race(calls: [Call]) -> List<Reply> {
  delays = calls.map(_ => each(0ms, 1ms, 20ms))
  replies = simulate(only: [], () => tasks.map_index(calls.size, at => {
    wait(delays[at])
    calls[at].send()
  }))

  expect replies.all(reply => reply.status() < 500)
  replies
}

pub fn is_accepted(reply: Reply) -> Bool { reply.status() < 300 }
