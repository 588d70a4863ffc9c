// The route that proposes redirect rules.
import json { Json }
import server/http { Request, Staff }
import server/verbs { Verbs }
import ./plan { Proposal }
import ./search
import ./site
import ./state { database }

pub fn add_routes(edit router: http.Router<Text>) { router.read("GET /proposals", propose) }

type RuleCount = Int where 1 <= it <= 50
type ExampleCount = Int where 0 <= it <= 1_000
data Wanted is http.Query { limit: RuleCount = 20, examples: ExampleCount = 5 }

data Example { from: Text, to: Text, visits: Int }

data RuleView {
  from: Text,
  to: Text,
  order: Int,
  visits: Int,
  addresses: Int,
  examples: List<Example>,
}

data Proposals is Json { dead_visits: Int, rescued_visits: Int, rules: List<RuleView> }

fn propose(_: Staff<Text>, request: Request, wanted: Wanted) -> Proposals {
  now = Clock.now()
  database.read(request, state => {
    best = search.best_plan(site.survey(state.live_pages(), state.traffic, now), wanted.limit)
    proposals = best.proposals()
    Proposals {
      dead_visits: best.site.dead.sum(dead => Int(dead.visits)),
      rescued_visits: proposals.sum(proposal => proposal.visits),
      rules: proposals.map(proposal => view(proposal, wanted.examples)),
    }
  })
}

fn view(proposal: Proposal, example_count: ExampleCount) -> RuleView {
  most_visited = proposal.rescued.sorted_by(dead => -dead.visits)
  RuleView {
    from: proposal.rule.from.text(),
    to: proposal.rule.to.text(),
    order: proposal.position + 1,
    visits: proposal.visits,
    addresses: proposal.rescued.size,
    examples: most_visited.first_items(example_count).map(dead => {
      target = proposal.rule.apply(dead.address) else panic("a rule matches what it rescues")
      Example { from: dead.address.text(), to: target.text(), visits: dead.visits }
    }),
  }
}
