// The routes for the list of live pages.
import error
import json { Json }
import settings
import server/http { Request, Response, Staff }
import server/verbs { Verbs }
import ./address { Address }
import ./links { Hosts }
import ./state { database }

const max_pages = 100_000
const max_decoded_bytes = 64 << 20

pub fn add_routes(edit router: http.Router<Text>) {
  // Percent-encoded, a Thai letter takes nine bytes, so this allows some 140 in each address.
  router.with(http.Options { max_body: 128 << 20, cpu: 30s, memory: 1 << 30 }, group => {
    group.write("PUT /pages", replace_list)
    group.read("GET /pages", show_list)
  })
}

type Written = List<Text> where it.size <= max_pages, "can have at most 100,000 pages"
data Pages is Json { pages: Written }
data Saved is Json { pages: Int }

// A page that was left out would lose its protection, so one bad entry refuses the whole list.
fn read_pages(hosts: Hosts, written: [Text]) -> Set<Address> {
  var pages = Set<Address>()
  for index, text in written {
    pages.add(
      hosts.address(text) else fail error.bad_request(
        "pages[{index}] isn't an address of this site",
        code: "bad_page",
      )
    )
  }

  if pages.map(page => page.path.size + page.query.size).sum() > max_decoded_bytes {
    fail error.new(413, "the list can take at most 64 MiB once it's decoded", code: "too_large")
  }

  pages
}

fn replace_list(caller: Staff<Text>, request: Request, list: Pages) -> Response {
  hosts = settings.Given<Hosts>.get()
  pages = request.compute(() => Frozen.of(read_pages(hosts, list.pages)))
  database.write(request, caller, (state, _) => {
    state.set_live_pages(pages)
    http.json_of(200, Saved { pages: pages.size })
  })
}

data Listed is Json { pages: List<Text> }

fn show_list(_: Staff<Text>, request: Request) -> Listed {
  database.read(request, state => Listed { pages: state.live_pages().map(page => page.text()) })
}
