// Reads and adopts proposals.
import json { Json }
import web
import ./grants { Right }
import ./server { send }

pub data Proposal { id: Text, rights: List<Right>, people: Int, saves: Int }
pub data Plan is Json { assignments: Int, proposals: List<Proposal> }
pub data Adoption is Json { joined: Int, saved: Int }

pub fn adopt_first(api: web.Client) -> Proposal {
  first = api.get_json<Plan>("/proposals").proposals[0]
  send(api, "PUT", "/proposals/{first.id}/name", json.object().put("name", first.id).finish())
  adoption = api.post_json<Adoption>("/proposals/{first.id}/adopt", "\{}")
  if adoption.joined != first.people or adoption.saved != first.saves {
    panic("it wasn't as proposed")
  }

  first
}
