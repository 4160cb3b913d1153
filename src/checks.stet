// The route at which anyone can try an example on the checker. It reads no stored data.
import json { Json }
import server/http { Anyone, Request }
import server/verbs { Verbs }
import ./checker { Example, Flaw, Kind }
import ./explanation
import ./levels { Isolation, Promised, forbids }

pub fn add_routes(edit router: http.Router<Text>) {
  router.with(http.Options { max_body: 2 << 20 }, group => group.read("POST /check", check_example))
}

data Verdict is Json {
  passes: Bool,
  flaw: Flaw? = none,
  kind: Kind? = none,
  explanation: List<Text>? = none,
}

fn check_example(_: Anyone, request: Request, promised: Promised, example: Example) -> Verdict {
  request.compute(() => judge(example, promised.isolation))
}

fn judge(example: Example, isolation: Isolation) -> Verdict {
  claim result.passes == checker.passes(example, isolation)

  evidence = checker.verify(example) catch flaw { return Verdict { passes: false, flaw } }
  kind = evidence.kind()
  if not forbids(isolation, kind) { return Verdict { passes: false, flaw: :allowed_kind, kind } }
  Verdict { passes: true, kind, explanation: explanation.sentences(evidence, isolation) }
}
