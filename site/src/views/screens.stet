// The screens, in the order in which someone works through them.
pub table Screen | title: Str {
  models         | "Models"
  tests          | "Tests"
  reports        | "Reports"
  coverage       | "Coverage"
  retests        | "Retests"
  declaration    | "Declaration"
}

pub var current = Screen.coverage

pub fn show(screen: Screen) { @current = screen }
