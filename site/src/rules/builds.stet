// The combinations of a model's parts that one test has to cover.
import ./family { Build, ComponentId, Model, Test }
import ./policy
import ./spelling

// For one model in one test.
pub const limit = 32

// Each lamp that the factory may make is listed, and none is listed twice.
pub spec fn are_all(builds: [Build], model: Model, test: Test) -> Bool {
  (every build in builds { policy.is_build_of(build, model, test) })
    and (every possible: Build {
      if policy.is_build_of(possible, model, test) {
        any build in builds { policy.agree_on(test.relevant, build, possible) }
      }
    })
    and every later in 0..builds.size {
      every earlier in 0..later { not policy.stands_for(test, builds[earlier], builds[later]) }
    }
}

// Each build has just the components that affect the test.
pub fn of(model: Model, test: Test) -> List<Build> {
  claim are_all(result, model, test)
  claim result.size == combinations(model, test.relevant)

  var builds: List<Build> = [Build {}]
  for at, component in test.relevant {
    // A file may list a component twice.
    if test.relevant[..at].has(component) { continue }
    builds = with_each(builds, component, model.choices(component))
  }

  builds
}

fn with_each(builds: [Build], component: ComponentId, choices: [Text]) -> List<Build> {
  var fitted = List<Build>()
  for build in builds {
    for choice in choices { fitted.push(with_part(build, component, choice)) }
  }

  fitted
}

fn with_part(take build: Build, component: ComponentId, part: Str) -> Build {
  build.parts[component] = part
  build
}

pub fn is_one_of(build: Build, model: Model, test: Test) -> Bool {
  claim result == policy.is_build_of(build, model, test)

  test.relevant.all(component => {
    part = build.part(component)
    model.choices(component).any(choice => spelling.known_part(choice) == part)
  })
}

pub fn has_several(model: Model, test: Test) -> Bool {
  test.relevant.any(component => model.has_several(component))
}

pub spec fn combinations(model: Model, components: [ComponentId]) -> Int {
  last = components.last() else return 1
  others = components[..components.size - 1]
  combinations(model, others) * if others.has(last) { 1 } else { model.choices(last).size }
}

// This lists no builds, since a paste or a file could have billions.
pub fn is_within_limit(model: Model, test: Test) -> Bool {
  claim result == (combinations(model, test.relevant) <= limit)

  var count = 1
  for at, component in test.relevant {
    if test.relevant[..at].has(component) { continue }
    count *= model.choices(component).size
    if count > limit { return false }
  }

  true
}
