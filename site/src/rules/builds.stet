// The combinations of a model's parts that one test has to cover.
import ./family { Build, ComponentId, Model, Test }
import ./policy
import ./spelling

// For one model in one test.
pub const limit = 32

// The model's sources. If it has none, it's still built with something, which is a blank.
pub fn choices(model: Model, component: ComponentId) -> List<Text> {
  claim result.size > 0 and are_the_choices(result, model, component)

  sources = model.sources(component)
  if sources.is_empty() { [""] } else { sources }
}

spec fn are_the_choices(parts: [Text], model: Model, component: ComponentId) -> Bool {
  (every part in parts { policy.allows(model, component, policy.part_meant(part)) })
    and (every allowed: Text? {
      if policy.allows(model, component, allowed) {
        any part in parts { policy.part_meant(part) == allowed }
      }
    })
    and every later in 0..parts.size {
      every earlier in 0..later {
        policy.part_meant(parts[earlier]) is none
          or policy.part_meant(parts[earlier]) != policy.part_meant(parts[later])
      }
    }
}

// Each lamp that the factory may make is listed, and none is listed twice.
pub spec fn are_all(builds: [Build], model: Model, components: [ComponentId]) -> Bool {
  (every build in builds { fits(build, model, components) })
    and (every possible: Build {
      if fits(possible, model, components) {
        any build in builds { policy.agree_on(components, build, possible) }
      }
    })
    and are_apart(builds, components)
}

spec fn fits(build: Build, model: Model, components: [ComponentId]) -> Bool {
  every id in components { policy.may_have(model, build, id) }
}

spec fn are_apart(builds: [Build], components: [ComponentId]) -> Bool {
  every later in 0..builds.size {
    every earlier in 0..later { differ(builds[earlier], builds[later], components) }
  }
}

spec fn differ(a: Build, b: Build, components: [ComponentId]) -> Bool {
  any id in components {
    policy.part_in(a, id) is none or policy.part_in(a, id) != policy.part_in(b, id)
  }
}

// Each build has just the components that affect the test.
pub fn of(model: Model, test: Test) -> List<Build> {
  claim are_all(result, model, test.relevant)
  claim result.size == combinations(model, test.relevant)
  claim result.size > 0

  var builds: List<Build> = [Build {}]
  for at, component in test.relevant {
    // So far, these are the builds for a test that has just the components that are done.
    invariant are_all(builds, model, test.relevant[..at])

    // A file may list a component twice.
    if test.relevant[..at].has(component) { continue }
    builds = widened(builds, model, test.relevant[..at], component)
  }

  builds
}

// Fits each of the model's choices for one more component to each build.
fn widened(
  builds: [Build],
  model: Model,
  done: [ComponentId],
  component: ComponentId,
) -> List<Build> {
  proved require are_all(builds, model, done) and not done.has(component)
  claim are_all(result, model, done + [component])
  claim result.size == builds.size * choices(model, component).size
  claim result.is_empty() == builds.is_empty()

  parts = choices(model, component)
  var wider = List<Build>()
  for at, build in builds {
    invariant wider.size == at * parts.size
    invariant every made in wider {
      policy.may_have(model, made, component)
        and any k in 0..at { policy.agree_on(done, made, builds[k]) }
    }

    invariant every k in 0..at {
      every part in parts {
        any made in wider { is_fitted(made, builds[k], component, part) }
      }
    }

    invariant are_apart(wider, done + [component])

    variants = parts.map(part => with_part(build, component, part))
    prove every j, made in variants { is_fitted(made, build, component, parts[j]) }
    prove every made in variants {
      policy.agree_on(done, made, build) and policy.may_have(model, made, component)
    }

    prove are_apart(variants, done + [component])
    prove every earlier in wider {
      every made in variants { differ(earlier, made, done) }
    }

    prove every earlier in wider {
      every made in variants { differ(earlier, made, done + [component]) }
    }

    wider += variants
  }

  prove every made in wider { fits(made, model, done) }
  prove every made in wider { fits(made, model, done + [component]) }
  prove every possible: Build {
    if fits(possible, model, done + [component]) {
      any made in wider { policy.agree_on(done + [component], made, possible) }
    }
  } by {
    prove fits(possible, model, done)
    prove any build in builds { policy.agree_on(done, build, possible) }
    prove policy.may_have(model, possible, component)
    prove any part in parts {
      policy.part_meant(part) == policy.part_in(possible, component)
    }

    prove any made in wider {
      policy.agree_on(done, made, possible)
        and policy.part_in(made, component) == policy.part_in(possible, component)
    }
  }

  wider
}

spec fn is_fitted(made: Build, build: Build, component: ComponentId, part: Str) -> Bool {
  policy.part_in(made, component) == policy.part_meant(part) and every id: ComponentId {
    id == component or policy.part_in(made, id) == policy.part_in(build, id)
  }
}

fn with_part(take build: Build, component: ComponentId, part: Str) -> Build {
  claim is_fitted(result, old build, component, part)

  build.parts[component] = part
  build
}

pub fn is_one_of(build: Build, model: Model, test: Test) -> Bool {
  claim result == policy.is_build_of(build, model, test)

  test.relevant.all(component => may_have(model, build, component))
}

pub fn may_have(model: Model, build: Build, component: ComponentId) -> Bool {
  claim result == policy.may_have(model, build, component)

  part = build.part(component)
  choices(model, component).any(choice => spelling.known_part(choice) == part)
}

// No report can cover a build until the test's components and the build's parts have been entered.
pub fn can_be_tested(test: Test, build: Build) -> Bool {
  claim result == policy.is_testable(test, build)
  claim result == policy.stands_for(test, build, build)

  not test.relevant.is_empty() and test.relevant.all(id => build.part(id) is not none)
}

pub fn has_several(model: Model, test: Test) -> Bool {
  test.relevant.any(component => model.has_several(component))
}

pub spec fn combinations(model: Model, components: [ComponentId]) -> Int {
  last = components.last() else return 1
  others = components[..components.size - 1]
  combinations(model, others) * if others.has(last) { 1 } else { choices(model, last).size }
}

// This lists no builds, and stops counting past the limit, since a paste or a file could have
// billions.
pub fn is_within_limit(model: Model, test: Test) -> Bool {
  claim result == (combinations(model, test.relevant) <= limit)

  var count = 1
  for at, component in test.relevant {
    invariant count == min(combinations(model, test.relevant[..at]), limit + 1)

    if test.relevant[..at].has(component) { continue }
    count = min(count * choices(model, component).size, limit + 1)
  }

  count <= limit
}
