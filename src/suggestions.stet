// The route that tells a member where to go. It reads their search (search.stet), waits for a turn,
// gathers the facts from the database (facts.stet) and works out the reply (advice.stet).
import error
import server/db
import server/http { SignedIn }
import server/slots
import server/verbs { Verbs }
import ./access { Bearer }
import ./advice { Advice, advise }
import ./facts { gather }
import ./search { Search, SecondPass, read_search }

pub fn add_routes(edit router: http.Router<Bearer>) {
  // Reading millions of tallies can take more than the usual 250 ms, and can't go in `compute`.
  // With their dates they take about 2.5 times the memory, so this has that much more than usual.
  router.with(
    http.Options { cpu: 2s, memory: 640 << 20 },
    group => group.read("GET /suggestions", suggest),
  )
}

// A wide search of a busy region holds a database connection for seconds. This leaves most of the
// connections for other routes.
const most_at_once = 6

// The caller is only admitted when their turn comes, since their role may have changed by then.
fn suggest(
  by: SignedIn<Bearer>,
  request: http.Request,
  first: http.Later<Search>,
  second: http.Later<SecondPass>,
) -> Advice {
  search = read_search(request, first, second)
  slots.run_when_free("suggestions", () => most_at_once, 20s, max_per_tenant: 1, () => {
    facts = db.snapshot(tx => {
      member = access.admit_member(by, edit tx)
      gather(edit tx, member, search)
    })

    request.compute(() => advise(facts, search.max_sites))
  }) else fail error.unavailable("Too many searches are waiting.")
}
