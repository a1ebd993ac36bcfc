// Sorts a chain's stores into tiers, and prints the cutoffs that decided them.
import peerrank { Grouping, Record, Rule, Scheme, at_least, bottom, classify, percent, top }

// A rating is out of 100, and a new store has none yet.
fn store(name: Str, country: Str, region: Str, sales: Int, rating: Int?) -> Record {
  Record {
    labels: Map.of_pairs([("name", name), ("country", country), ("region", region)]),
    values: Map.of_pairs([("sales", sales), ("rating", rating)]),
  }
}

const stores: List<Record> = [
  store("Leeds", "UK", "North", 900, 88),
  store("York", "UK", "North", 900, 91),
  store("Hull", "UK", "North", 400, 62),
  store("Durham", "UK", "North", 150, 75),
  store("Lerwick", "UK", "Isles", 520, 95),
  store("Nice", "FR", "South", 450, 80),
  store("Arles", "FR", "South", 300, 70),
  store("Toulon", "FR", "South", 120, 70),
  store("Cannes", "FR", "South", 60, none),
]

fn tiers() -> Scheme {
  region = Grouping { by: ["country", "region"], min_size: 3 }
  country = Grouping { by: ["country"] }
  top_tenth = top("sales", :percentile(percent(10), :round_up), region, ties: :include)
  most_sales = top("sales", :share(percent(80), :round_up), country, ties: :include)
  worst_rated = bottom("rating", :rank(1), region, ties: :exclude)
  Scheme {
    rules: [
      Rule { category: "star", conditions: [top_tenth, at_least("sales", 500)] },
      Rule { category: "review", conditions: [worst_rated] },
      Rule { category: "core", conditions: [most_sales] },
    ],
    otherwise: "tail",
  }
}

fn main() {
  scheme = tiers()
  found = classify(stores, scheme)
  for index, record in stores {
    Console.print("{record.labels["name"].pad_end(8)} {found.assignments[index].category}")
  }

  Console.print("")
  for key, cutoff in found.cutoffs.listed {
    rule = scheme.rules[key.rule]
    measure = rule.conditions[key.condition].measure
    peers = "{cutoff.peer_count} in {cutoff.compared_with.join("/")}"
    Console.print(
      "{rule.category}, {key.group.join("/")}, {measure}: {cutoff.threshold} (of {peers})"
    )
  }
}
