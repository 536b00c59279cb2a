// Approves the slowest lists of changes that the limits allow. The gate doesn't run this, so after
// a change to approvals, build the server and run this from an empty folder:
//
//     PROGRAM=$project/tmp/main PORT=8099 URL=http://127.0.0.1:8099 stet run $project/slow/lists.stet
import /test/helpers/lists { longest_list }

fn main() {
  for people in [5, 2_000] { longest_list(Size(people)) }
}
