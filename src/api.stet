// The JSON routes that services call with their keys.
import json { Json }
import server/db { Tx }
import server/http
import server/verbs { Verbs }
import ./access { KeyHolder }

pub fn add_routes(edit router: http.Router<Text>) {
  router.with(http.Options { caller_kinds: ["device"] }, group => {
    group.query("GET /api/services/:name", look_up)
  })
}

data Listing is Json { name: Text }

fn look_up(caller: KeyHolder, edit tx: Tx, name: Str) -> Listing {
  Listing { name: access.find_service(edit tx, caller, name).name }
}
