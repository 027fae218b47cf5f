import csv
import json
import ./apartment { Balcony, Door, Floor, Layout, Noise, Outlook }
import ./clause { Scope }
import ./fixtures { clause_of, flat, launch_day, reopened_at, rules_of, without_cuts }
import ./project { Project, max_releases }
import ./spreadsheet
import ./tower { Tower }

test "any apartment's place and features are packed and unpacked" (apartment: Apartment) {
  expect unpack(pack(apartment))
    == Apartment { ..apartment, status: :open, publication: :unpublished }
  expect number_of(pack(apartment)) == apartment.number()
}

// At $9,876.54, 73 m² come to $720,987. Then come 1.25% twice, $30 a m² and a discount of $700.
fn small_release() -> Release {
  clauses = [
    clause_of(:multiply(125), scope: Scope { lowest: 11 }, is_per_floor: true),
    clause_of(:add_per_m2(30)),
    clause_of(:add(-700), scope: Scope { outlooks: [:park] }),
  ].list()
  apartments = [flat(1), flat(12, door: 4, area: 73, outlook: :park)]
  Release(launch_day, rules_of(clauses, step: 500), 987_654, apartments)
}

// Releases that people have saved are worked out again, so a change that breaks this changes them.
test "a release gives the parts that it was made with" {
  release = small_release()
  expect (release.count(), release.total()) == (2, 1_236_000)
  expect release.quote_for(1204) == release.quotes()[1] and release.quote_for(1201) is none
  expect csv.rows(spreadsheet.write(release.rules, release.rows()), ',')[1..]
      .map(it => it.join(","))
    == [
      "101,1,1,1 bed,50,Street,No balcony,Quiet,Published,495500,493827,0,1500,0,173,0",
      "1204,12,4,1 bed,73,Park,No balcony,Quiet,Published,740500,720987,18025,2190,-700,-2,0",
    ]
}

fn lifted_release() -> Release {
  apartments = [flat(1), reopened_at(flat(2), 510_001), reopened_at(flat(3), 490_000)]
  Release(launch_day, without_cuts(rules_of([], step: 500)), 1_000_000, apartments)
}

test "a release keeps a lift as a part, in its prices, its total and its file" {
  release = lifted_release()
  expect [101, 201, 301].map(it => release.price_of(it) else 1) == [500_000, 510_001, 500_000]
  expect release.total() == 1_510_001 and release.quote_for(201)?.amount_from(:lift) == 10_001
  expect csv.rows(spreadsheet.write(release.rules, release.rows()), ',')
      .map(it => it[8..].join(","))
    == [
      "Status,Price,Base,Rounding,No price cuts,Held price",
      "Published,500000,500000,0,0,0",
      "Published,510001,500000,0,10001,0",
      "Published,500000,500000,0,0,0",
    ]
}

test "a saved release with a lift reads back, unless its last prices are damaged" {
  saved = json.encode(lifted_release())
  expect json.try_decode<Release>(saved) == lifted_release()
  for bad in ["[]", "[null,510001]", "[null,0,490000]"] {
    expect json.try_decode<Release>(saved.replace("[null,510001,490000]", bad)) is none
  }
}

test "a saved release reads back, unless it's damaged or disagrees with a published price" {
  project = Project {
    name: "",
    tower: Tower([flat(1).published_at(495_500, 1)]),
    rules: rules_of([]),
    releases: [Frozen.of(small_release())],
  }

  saved = json.encode(project)
  expect saved.contains("[10100501102,120400731302]") and json.try_decode<Project>(saved) == project
  for (good, bad) in [
    ("120400731302", "120400731303"),
    ("120400731302", "120400001302"),
    ("10100501102", "10200501102"),
    ("495500", "495000"),
    (`"published":495500`, `"published":495000`),
    ("[495500,1]", "[495500,2]"),
    ("[495500,1]", "[495500,-9223372036854775808]"),
  ] {
    expect json.try_decode<Project>(saved.replace(good, bad)) is none
  }
}

// If cuts are forbidden, every apartment in every release is lifted to the highest price.
fn largest_size(forbids_cuts: Bool) -> Size {
  apartments = List.filled_by(max_apartments, at => {
    reopened_at(flat(Floor(120 - at / 40), door: Door(at % 40 + 1), area: 2000), money.max_price)
  })

  scope = Scope {
    outlooks: Outlook.all,
    balconies: Balcony.all,
    noises: Noise.all,
    layouts: Layout.all,
  }

  var rules = rules_of(List.filled(max_clauses, clause_of(:add_per_m2(-100_000), scope: scope)))
  for edit it in rules.clauses { it.name = "x".repeat(60) }
  rules.forbids_cuts = forbids_cuts
  releases = List.filled(max_releases, Frozen.of(Release(launch_day, rules, 1, apartments)))
  tower = Tower(apartments.map(it => it.published_at(rules.price(it, 1), max_releases)))
  json.encode(Project { name: "", tower, rules, releases }).size
}

test "the largest project takes under half of the 5 MB that a browser keeps, or a backup may have" {
  expect largest_size(false) < 2_500_000
}

test "lifts add at most 11 bytes to an apartment in a release, and 18 to one in the tower" {
  expect largest_size(true) <= largest_size(false) + max_apartments * (11 * max_releases + 18)
}
