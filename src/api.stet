// The JSON routes that services call with their keys.
import error
import json { Json }
import server/db { Tx }
import server/http { Attempt, Created, Reply, Request, Response }
import server/verbs { Verbs }
import ./access { Announcer, KeyHolder }
import ./arbiter { Announcement }
import ./history
import ./serial { Version }
import ./turns

pub fn add_routes(edit router: http.Router<Text>) {
  router.with(http.Options { caller_kinds: ["device"] }, group => {
    group.query("GET /api/services/:name", look_up)
    group.with(turns.may_wait, waiting => {
      waiting.write("POST /api/services/:name/announcements", announce)
    })
  })
}

// `version` is null until the service's history has an entry.
data Listing { name: Text, version: Version?, endpoints: List<Text> }
Listing is Json { writes_null = true }

fn look_up(caller: KeyHolder, edit tx: Tx, name: Str) -> Listing {
  // The listing has the last entry's version and endpoints.
  claim if succeeds {
    last access.find_service(_, _, name) returned named
      and last access.latest_entry(_, named) returned latest
      and result.name == name
      and match latest {
        some(found) =>
          result.version == some(found.version) and result.endpoints == found.endpoints.value
        none => result.version is none and result.endpoints.is_empty()
      }
  }

  // Nothing in the entry can make it refuse.
  claim if access.latest_entry returned _ { succeeds }

  service = access.find_service(edit tx, caller, name)
  entry = access.latest_entry(edit tx, service)
  Listing { name, version: entry?.version, endpoints: entry?.endpoints.value else [] }
}

data Accepted is Json { version: Version }

fn announce(caller: KeyHolder, request: Request, name: Str, offered: Announcement) -> Response {
  claim before judge(by, _, named, passed_on) {
    by.id == caller.id and named == name and passed_on == offered
  }

  turns.write_announcement(request, caller, tx => judge(caller, edit tx, name, offered).respond())
}

fn judge(
  caller: KeyHolder,
  edit tx: Tx,
  name: Str,
  offered: Announcement,
) -> Attempt<Created<Accepted>> {
  // What's judged is what was sent, for the service in the path.
  claim before history.announce(_, announcer, judged) {
    judged == offered
      and last access.admit_announcer(_, caller, name) returned admitted
      and announcer.service == admitted.service
      and announcer.key == admitted.key
  }

  // A service is only told that it's accepted if it is, and a refusal is a 409, or 403 if
  // it's for a fence.
  claim if succeeds {
    last history.announce returned verdict and match result {
      :passed(created) => verdict is none and created.value.version == offered.version
      :refused(failure) => verdict is some(refused)
        and failure.status == if refused.reason is :fenced { 403 } else { 409 }
    }
  }

  announcer = access.admit_announcer(edit tx, caller, name)
  refusal = history.announce(edit tx, announcer, offered)
    else return :passed(Created(Accepted { version: offered.version }))

  // Only engineers may know of a reset.
  if refusal.reason is :fenced {
    return :refused(error.forbidden("This key is fenced, so it can't announce.", code: "fenced"))
  }

  :refused(
    error.conflict(
      "Version {offered.version} can't replace {refusal.current.version}. {refusal.reason.explanation}",
      code: "{refusal.reason}",
    )
  )
}
