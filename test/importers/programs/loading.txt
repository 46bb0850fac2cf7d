
// This goes below README.md's `save` and `load`.
fn main() {
  for rest in [-7, -1, 0] {
    text = `{"rest":` + "{rest}" + `,"stock":[],"retirements":[],"pairings":[]}`
    Console.print(save(load(text)) catch failure { "{failure}" })
  }
}
