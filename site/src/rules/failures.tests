import ./family { Report }
import ./fixtures { build_of, failure, family_of, january, lamp, pass, safety }

const model = lamp("A", "12 W", "warm")
const report = pass("R1", safety, model)

test "a failure blocks a build until a pass on the same parts follows it" {
  failed = failure("F", safety, model)
  later = pass("R2", safety, model, issued: 11)
  for (other, blocks) in [
    (report, true),
    (Report { ..later, build: Build {} }, true),
    (Report { ..later, is_withdrawn: true }, true),
    (Report { ..later, valid_until: january(12) }, false),
  ] {
    expect is_blocked(family_of([model], [failed, other]), safety, build_of(model)) == blocks
  }

  expect not is_blocked(family_of([model], [failed]), safety, Build {})
}
