// How much time and memory a request may use, and how large it may be. A route that's in none of
// these groups has the server's defaults, apart from its body.
import server/http

pub const max_body = 65_536

// An approval may write the quota's 40 MB of names three times: as people's rights, and as their
// losses and gains. The waiting changes that follow the role may be as much again.
pub const max_change_bytes = 256 << 20

// For a write that may rewrite everyone. With the longest names, that takes half of the second
// that a write usually gets.
pub const rewriting_everyone = http.Options { cpu: 5s, max_body: 4 << 20 }

// For a write that rewrites one person, who may hold the whole quota through thousands of roles.
pub const rewriting_one_person = http.Options { cpu: 20s, memory: 1 << 30 }

// For a route that works out the proposals, or a change's effects. Either may have several copies
// of every right that the quota allows, and a body may list thousands.
pub const working_out = http.Options { cpu: 20s, memory: 1 << 30, max_body: 4 << 20 }

// A split searches for its proposal, and again for those that would follow.
pub const splitting = http.Options { ..working_out, cpu: 40s, time_limit: 60s }

// Each change in a list may rewrite every member of its role, and is worked out twice.
pub const approving_a_list = http.Options { ..working_out, cpu: 60s, time_limit: 90s }
