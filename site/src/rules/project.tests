import ./fixtures { clause_of, flat, rules_of }
import ./sample

test "a project reads back as it was saved" {
  expect json.try_decode<Project>(json.encode(sample.project())) == sample.project()
}

test "any tower and clauses read back from a backup" (
  name: Text,
  tower: Tower,
  clauses: List<Clause>,
) {
  // A project with no releases is refused if a price names one.
  apartments = tower.apartments.map(it => match it.publication {
    :standing(price, _) => Apartment { ..it, publication: :standing(price, none) }
    else => it
  })

  saved = Project {
    name,
    tower: Tower(apartments),
    rules: rules_of(clauses[..min(clauses.size, max_clauses)]),
  }

  expect json.try_decode<Project>(json.encode(saved)) == saved
}

test "a saved project that breaks a rule isn't read" {
  rules = rules_of([clause_of(:add(5)), clause_of(:add(6))])
  saved = json.encode(Project { name: "", tower: Tower([flat(1), flat(2)]), rules })
  expect json.try_decode<Project>(saved) is not none
  for (good, bad) in [
    (`"id":2`, `"id":1`),
    (`"floor":2`, `"floor":1`),
    (`"step":1`, `"step":0`),
    (`"park"`, `"wall"`),
  ] {
    expect json.try_decode<Project>(saved.replace(good, bad)) is none
  }
}

test "a new clause gets an id that no other has" {
  var rules = rules_of([clause_of(:add(5)), clause_of(:add(6))])
  remove_clause(edit rules, 1)
  expect add_clause(edit rules, rules.clauses[0]) == 1
  expect add_clause(edit rules, rules.clauses[0]) == 3
  expect rules.clauses.map(it => it.id) == [2, 1, 3]
}

test "there's a limit to the clauses" {
  var rules = rules_of(List.filled(max_clauses - 1, clause_of(:add(5))))
  expect add_clause(edit rules, clause_of(:add(6))) is not none
  expect add_clause(edit rules, clause_of(:add(6))) is none
}

test "a change to a clause that has gone is dropped" {
  var rules = rules_of([clause_of(:add(5))])
  change_clause(edit rules, 7, it => it.is_on = false)
  expect rules == rules_of([clause_of(:add(5))])
}

expect sample.project().tower.apartments.size == 300

const saved_before_releases = `{"name":"Two","tower":{"apartments":[`
  + `{"floor":8,"door":1,"features":{"layout":"two_bed","area":80,"outlook":"street",`
  + `"balcony":"no_balcony","noise":"quiet"},"status":{"sold":790000}},`
  + `{"floor":9,"door":1,"features":{"layout":"two_bed","area":80,"outlook":"park",`
  + `"balcony":"no_balcony","noise":"quiet"},"status":"open"}]},`
  + `"rules":{"clauses":[],"target":1000000,"step":1},`
  + `"ranking":{"ranked":["floor","area","layout","outlook","balcony","noise"],`
  + `"outlooks":["harbor","park","skyline","street","wall"]}}`

test "work that was saved before there were releases is read" {
  tower = Tower([
    flat(8, area: 80, layout: :two_bed, status: :sold(790_000)),
    flat(9, area: 80, layout: :two_bed, outlook: :park),
  ])
  expect json.try_decode<Project>(saved_before_releases)
    == Project { name: "Two", tower, rules: rules_of([]) }
}

const rules_before_the_switch = `{"clauses":[{"id":1,"name":"Park view","effect":{"multiply":600},`
  + `"is_per_floor":false,"scope":{"lowest":1,"highest":120,"outlooks":["park"],"balconies":[],`
  + `"noises":[],"layouts":[]},"is_on":true}],"target":1648000,"step":1}`

const saved_before_the_switch = `{"name":"Two","tower":{"apartments":[`
  + `{"floor":8,"door":1,"features":{"layout":"two_bed","area":80,"outlook":"street",`
  + `"balcony":"no_balcony","noise":"quiet"},"status":"open","publication":"unpublished"},`
  + `{"floor":9,"door":1,"features":{"layout":"two_bed","area":80,"outlook":"park",`
  + `"balcony":"no_balcony","noise":"quiet"},"status":{"published":848000},`
  + `"publication":{"standing":[848000,1]}}]},"rules":`
  + rules_before_the_switch
  + `,"ranking":{"ranked":["floor","area","layout","outlook","balcony","noise"],`
  + `"outlooks":["harbor","park","skyline","street","wall"]},`
  + `"releases":[{"date":"2027-03-01","rules":`
  + rules_before_the_switch
  + `,"rate":1000000,"apartments":[90100802302]}]}`

test "work that was saved before the switch is read with it off, and with its release as it was" {
  saved = json.decode<Project>(saved_before_the_switch)
  expect not saved.rules.forbids_cuts and saved.tower.apartments[1].status == :published(848_000)
  expect saved.releases[0].quotes().flat_map(it => it.parts.map(part => Int(part.amount)))
    == [800_000, 48_000]
}
