// The route that lists the site's redirect chains and loops.
import json { Json }
import server/http { Request, Staff }
import server/verbs { Verbs }
import ./chains { Chain }
import ./site { Site }
import ./state { database }

pub fn add_routes(edit router: http.Router<Text>) { router.read("GET /redirects", list) }

type Limit = Int where 1 <= it <= 1_000
data Wanted is http.Query { limit: Limit = 100 }

type Outcome = live | dead | unlisted | other_site | loops | too_long

data ChainView { addresses: List<Text>, ends: Outcome }

data Tangles is Json {
  total_chains: Int,
  chains: List<ChainView>,
  total_loops: Int,
  loops: List<List<Text>>,
}

fn list(_: Staff<Text>, request: Request, wanted: Wanted) -> Tangles {
  now = Clock.now()
  database.read(request, state => {
    tangles_of(site.survey(state.live_pages(), state.traffic, now), wanted.limit)
  })
}

fn tangles_of(website: Site, limit: Limit) -> Tangles {
  starts = chains.find_starts(website.redirects)
  loops = chains.find_loops(website.redirects)
  Tangles {
    total_chains: starts.size,
    chains: starts.first_items(limit).map(start => {
      chain = chains.follow(website.redirects, start)
      ChainView {
        addresses: [start.text()] + chain.steps.map(step => step.text()),
        ends: outcome_of(website, chain),
      }
    }),
    total_loops: loops.size,
    loops: loops.first_items(limit).map(members => members.map(page => page.text())),
  }
}

fn outcome_of(website: Site, chain: Chain) -> Outcome {
  match chain.end {
    :loops => :loops
    :too_long => :too_long
    :arrives => match chain.steps.last() else panic("a chain has steps") {
      :elsewhere(_) => :other_site
      :here(page) if website.live.has(page) => :live
      :here(page) if website.failing.has(page) => :dead
      :here(page) if website.dead.any(dead => dead.address == page) => :dead
      :here(_) => :unlisted
    }
  }
}
