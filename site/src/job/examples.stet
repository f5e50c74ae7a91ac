import ./job { Job, KeptText }

const trattoria_paste: Str = embed "examples/trattoria.txt"
const noodles_paste: Str = embed "examples/noodles.txt"
const bakery_paste: Str = embed "examples/bakery.txt"
const taqueria_paste: Str = embed "examples/taqueria.txt"
const taqueria_new_paste: Str = embed "examples/taqueria_new.txt"

pub table Example | title: Str       | about: Str {
  trattoria       | "Trattoria Luna" | "Mail shares the website's name"
  noodles         | "Noodle Bar"     | "Two panels, and a wildcard"
  bakery          | "Crumb Bakery"   | "A zone file with broken aliases"
  taqueria        | "Taqueria Sol"   | "The name servers change too"
}

pub fn Example.job(self) -> Job {
  match self {
    :trattoria => Job {
      domain: "trattorialuna.example",
      paste: trattoria_paste,
      old_server: "203.0.113.10",
      new_server: "198.51.100.7",
    }
    :noodles => Job {
      domain: "noodlebar.example",
      paste: noodles_paste,
      old_server: "192.0.2.44, shared7.oldhost.example",
      new_server: "198.51.100.30, sites.newhost.example",
    }
    :bakery => Job {
      domain: "crumb.example",
      paste: bakery_paste,
      old_server: "203.0.113.80",
      new_server: "198.51.100.7",
    }
    :taqueria => Job {
      domain: "taqueriasol.example",
      paste: taqueria_paste,
      old_server: "203.0.113.25",
      new_server: "198.51.100.7",
      changes_name_servers_of: "taqueriasol.example",
      name_servers: "ns1.newhost.example, ns2.newhost.example",
      new_paste: taqueria_new_paste,
      kept: [KeptText { name: "taqueriasol.example", text: "newhost-verify=7c1e90" }],
    }
  }
}
