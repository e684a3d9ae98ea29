// The guide's chapters. A link may join moves from different ones.
pub table Family | label: Str {
  pull           | "Pull"
  push           | "Push"
  core           | "Core"
  legs           | "Legs"
  balance        | "Balance"
}
