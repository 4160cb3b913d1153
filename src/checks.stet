// The route at which anyone can try an example on the checker. It reads no stored data.
import json { Json }
import server/http { Anyone, Request }
import server/verbs { Verbs }
import ./checker { Example, Flaw, Kind }
import ./explanation

pub fn add_routes(edit router: http.Router<Text>) {
  router.with(http.Options { max_body: 2 << 20 }, group => group.read("POST /check", check_example))
}

data Verdict is Json {
  passes: Bool,
  flaw: Flaw? = none,
  kind: Kind? = none,
  explanation: List<Text>? = none,
}

fn check_example(_: Anyone, request: Request, example: Example) -> Verdict {
  request.compute(() => {
    evidence = checker.verify(example) catch flaw { return Verdict { passes: false, flaw } }
    Verdict { passes: true, kind: evidence.kind(), explanation: explanation.sentences(evidence) }
  })
}
