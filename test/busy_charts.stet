// However busy its charts are, the built server saves every trade, and goes on showing new ones.
import ./market { Load }

fn main() {
  market.run(Load { name: "refetching", trades_per_second: 5_000, charts: 200 })
  market.run(Load { name: "following", trades_per_second: 10_000, charts: 3_000, habit: :follow })
  market.run(Load {
    name: "wandering",
    trades_per_second: 10_000,
    seconds: 8,
    charts: 400,
    habit: :wander,
  })
}
