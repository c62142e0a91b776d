// Two people acting at the same moment.
import calls { ExportCall }
import tasks
import server/scenarios { TestClient }

// Sends both at once, and says which of them went through. Neither may break the server.
pub fn race<A: Owned, B: Owned>(
  client: TestClient,
  call: ExportCall<A>,
  rival: TestClient,
  other: ExportCall<B>,
) -> (Bool, Bool) {
  codes = simulate(only: [], () => {
    tasks.map_index(2, i => if i == 0 {
      client.post_call(call).status()
    } else {
      rival.post_call(other).status()
    })
  })

  expect codes.all(code => code < 500)
  (codes[0] < 300, codes[1] < 300)
}
