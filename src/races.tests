// Several calls at the same moment.
import tasks
import server/scenarios { Call, Reply }

// Sends the calls together, and gives their replies in the same order. The test is run again for
// each order in which the server may take them.
pub fn race(calls: [Call]) -> List<Reply> {
  simulate(only: [], () => tasks.map_index(calls.size, i => calls[i].send()))
}

pub fn is_saved(reply: Reply) -> Bool { reply.status() == 200 }
