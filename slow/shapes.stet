// Times the built server's proposals on grants of many shapes. The gate doesn't run this, so after
// a change to the planner, build the server and run this from an empty folder:
//
//     PROGRAM=$project/tmp/main PORT=8099 URL=http://127.0.0.1:8099 stet run $project/slow/shapes.stet
import random
import /test/helpers/grants { load }
import /test/helpers/proposals { Plan }
import /test/helpers/server { log_in, promptly, start, stop }

// Spreads half of the quota over a team of any size, whose rights overlap a little or wholly, and
// end on one day or on many.
fn main() {
  for people in [10, 100, 1_000, 10_000] {
    for spread in [1, 3] {
      for ends in [1, 4, 24] {
        server = start("shape-{people}-{spread}-{ends}")
        api = log_in()
        var rng = random.new(4)
        per_person = Size(50_000 / people)
        repositories = List.filled_by(per_person * spread, at => at)
        load(api, people, _ => rng.sample(repositories, per_person), ends)
        if promptly(() => api.get_json<Plan>("/proposals")).proposals.is_empty() {
          panic("nothing was proposed")
        }

        stop(server)
      }
    }
  }
}
